.app, .app > main { height: 100dvh }
