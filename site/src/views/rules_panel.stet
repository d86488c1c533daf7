// The company's rules and prices. Each rule says what it does, and what it adds to this claim.
import widgets/toasts
import ../model/lengths
import ../model/plan { Finish }
import ../model/policy { Inches, Matching, Painting, Policy, Price, Reach, example_rules }
import ../model/rule { Rule }
import ../state/store { change_policy }
import ../wording/rule_wording
import ./estimate_panel { dollars }
import ./fields { Switch }

pub view RulesPanel() {
  <div class="rules">
    <p class="muted">
      "Rules apply in this order. Material that several need is charged to the first."
    </p>
    for rule in Rule.all { <RuleCard rule={rule}/> }
    <Prices policy={store.policy}/>
    <button
      disabled={store.policy == example_rules}
      on.click={change_policy(it => it = example_rules)}
    >
      "Restore the example rules and prices"
    </button>
  </div>
}

view RuleCard(rule: Rule) {
  lines = store.lines.filter(it => it.heading.cause.rule == rule)

  <section class="rule" id="rule-{rule.name}" tabindex="-1">
    <h3>
      <b>{rule.code}</b> " {rule.title} "
      if not lines.all.is_empty() {
        <span class="subtotal">{dollars(lines.total(store.policy))}</span>
      }
    </h3>
    <p>{rule_wording.describe(rule, store.policy)}</p>
    <Settings rule={rule} policy={store.policy}/>
  </section>
}

view Settings(rule: Rule, policy: Policy) {
  match rule {
    :wet_floor => <InchesField
      label="Margin on the floor"
      inches={policy.floor_margin}
      on.set={change_policy(it => it.floor_margin = value)}
    />
    :rest_of_room => for finish in Finish.all {
      <ReachField finish={finish} reach={policy.terms(finish).reach}/>
    }
    :flood_cut => {
      <CutHeightsField heights={policy.cut_heights}/>
      <InchesField
        label="Above the water"
        inches={policy.cut_clearance}
        on.set={change_policy(it => it.cut_clearance = value)}
      />
      <InchesField
        label="Past each end"
        inches={policy.wall_margin}
        on.set={change_policy(it => it.wall_margin = value)}
      />
    }
    :wicking => <InchesField
      label="Water climbs"
      inches={policy.wick_height}
      on.set={change_policy(it => it.wick_height = value)}
    />
    :far_side => <Switch
      label="Open both sides"
      is_on={policy.opens_far_side}
      on.set={change_policy(it => it.opens_far_side = value)}
    />
    :wet_baseboard => <Switch
      label="Corner to corner"
      is_on={policy.replaces_whole_baseboard}
      on.set={change_policy(it => it.replaces_whole_baseboard = value)}
    />
    :along_new_floor => <BaseboardChoices policy={policy}/>
    :ruined => <Switch
      label="Replace cabinets that stand in water"
      is_on={policy.replaces_wet_cabinets}
      on.set={change_policy(it => it.replaces_wet_cabinets = value)}
    />
    :matching => <label class="setting">
      "Cabinets to match"
      <select value={policy.matching} on.change={change_policy(it => it.matching = value)}>
        for choice in Matching.all { <option value={choice.name}>{choice.label}</option> }
      </select>
    </label>
    :on_new_floor => <Switch
      label="Lay flooring under built-ins"
      is_on={policy.floors_under_built_ins}
      on.set={change_policy(it => it.floors_under_built_ins = value)}
    />
    :blocks_wall => <InchesField
      label="Room to work"
      inches={policy.working_room}
      on.set={change_policy(it => it.working_room = value)}
    />
    :countertop => <Switch
      label="Countertops are in one piece"
      is_on={policy.lifts_whole_countertop}
      on.set={change_policy(it => it.lifts_whole_countertop = value)}
    />
    :new_paint => <label class="setting">
      "What to paint"
      <select value={policy.painting} on.change={change_policy(it => it.painting = value)}>
        for choice in Painting.all { <option value={choice.name}>{choice.label}</option> }
      </select>
    </label>
    :continuous | :closets | :under_cut | :wet_beneath | :blocks_cabinet | :blending => {}
  }
}

view InchesField(label: Str, inches: Inches, on.set: Inches) {
  <label class="setting">
    {label}
    <span class="input">
      <input inputmode="numeric" aria-label={label} value={inches} on.change={on.set(value)}/>
      <span>"in"</span>
    </span>
  </label>
}

view ReachField(finish: Finish, reach: Reach) {
  <label class="setting">
    {finish.label}
    <select
      aria-label="Reach of {finish.label}"
      value={reach}
      on.change={change_policy(it => it.terms(finish).reach = value)}
    >
      for choice in Reach.all { <option value={choice.name}>{choice.label}</option> }
    </select>
  </label>
}

view CutHeightsField(heights: List<Inches>) {
  fn enter(typed: Str) {
    entered = read_heights(typed)
      else return toasts.show(`List heights with commas between, as in 16", 2', 4'.`)

    change_policy(it => it.cut_heights = entered)
  }

  <label class="setting">
    "Standard heights"
    <input
      autocomplete="off"
      value={heights.map(it => lengths.text(it)).join(", ")}
      on.change={enter(value)}
    />
  </label>
}

fn read_heights(typed: Str) -> List<Inches>? {
  var heights = List<Inches>()
  for part in typed.split(',') {
    if part.is_blank() { continue }
    height = try Inches.of(try lengths.read(part, 1))
    if not heights.has(height) { heights.push(height) }
  }

  heights.sorted()
}

view BaseboardChoices(policy: Policy) {
  <div class="choices">
    for finish in Finish.all {
      <label>
        <input
          type="checkbox"
          aria-label="Baseboard with {finish.label}"
          checked={policy.terms(finish).takes_baseboard}
          on.change={change_policy(it => it.terms(finish).takes_baseboard = checked)}
        />
        {finish.label}
      </label>
    }
  </div>
}

view Prices(policy: Policy) {
  <section class="rule">
    <h3>"Unit prices"</h3>
    <p>"These start as examples. Quantities are net, so allow for waste here."</p>
    for finish in Finish.all {
      <PriceField
        label="{finish.label}, per SF"
        price={policy.terms(finish).price}
        on.set={change_policy(it => it.terms(finish).price = value)}
      />
    }
    <PriceField
      label="Wallboard, per SF"
      price={policy.wallboard_price}
      on.set={change_policy(it => it.wallboard_price = value)}
    />
    <PriceField
      label="Baseboard, per LF"
      price={policy.baseboard_price}
      on.set={change_policy(it => it.baseboard_price = value)}
    />
    <PriceField
      label="Cabinet, each"
      price={policy.cabinet_price}
      on.set={change_policy(it => it.cabinet_price = value)}
    />
    <PriceField
      label="Appliance, each"
      price={policy.appliance_price}
      on.set={change_policy(it => it.appliance_price = value)}
    />
    <PriceField
      label="Countertop, per LF"
      price={policy.countertop_price}
      on.set={change_policy(it => it.countertop_price = value)}
    />
    <PriceField
      label="New base, sink base or vanity, per LF"
      price={policy.new_base_price}
      on.set={change_policy(it => it.new_base_price = value)}
    />
    <PriceField
      label="New pantry, per LF"
      price={policy.new_pantry_price}
      on.set={change_policy(it => it.new_pantry_price = value)}
    />
    <PriceField
      label="New wall cabinet, per LF"
      price={policy.new_upper_price}
      on.set={change_policy(it => it.new_upper_price = value)}
    />
    <PriceField
      label="Wall paint, per SF"
      price={policy.wall_paint_price}
      on.set={change_policy(it => it.wall_paint_price = value)}
    />
    <PriceField
      label="Baseboard paint, per LF"
      price={policy.baseboard_paint_price}
      on.set={change_policy(it => it.baseboard_paint_price = value)}
    />
  </section>
}

view PriceField(label: Str, price: Price, on.set: Price) {
  <label class="setting">
    {label}
    <span class="input">
      <span>"$"</span>
      <input inputmode="decimal" aria-label={label} value={price} on.change={on.set(value)}/>
    </span>
  </label>
}
