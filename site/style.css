@import "stet/look";
@import "./styles/drawing.css";
@import "./styles/estimate.css";
@import "./styles/layout.css";
@import "./styles/rules.css";
@import "./styles/sidebar.css";
@import "./styles/report.css";
@import "./styles/narrow.css";

@palette { color: #1668b8; gray: warm }

:root {
  --font-size: 14px;
  --spacing: 3.5px;

  /* Water is blue, and each trade has one color, on the drawings and in the estimate. */
  --water: light-dark(#1479d6, #4aa8ff);
  --flooring: light-dark(#dd6b10, #f79440);
  --wallboard: light-dark(#d6285f, #ff6b96);
  --baseboard: light-dark(#12915f, #3ed39a);
  --cabinets: light-dark(#7650d8, #ad93ff);
  --new-cabinets: light-dark(#0a9396, #4fd8db);
  --countertops: light-dark(#3d2b80, #ddd0ff);
  --paint: light-dark(#86a300, #c3e03a);
  --paper: light-dark(#f7f5f0, #17191c);
  --ink: light-dark(#2b3138, #d9dde2);
}
