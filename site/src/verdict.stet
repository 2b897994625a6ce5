// Says whether the update finishes, and if it doesn't, why not and what would help.
import icons { Icon }

import ./findings
import ./fixes
import ./plan

pub view Verdict(children: view()) {
  live finishes = plan.played.outcome == :finishes

  <section class="box verdict" class.finishes={@finishes} aria-label="Verdict" tabindex="-1">
    <div class="summary">
      <h2 aria-live="polite">
        <Icon name={if @finishes { icons.circle_check } else { icons.octagon_alert }}/>
        {findings.headline(plan.played)}
      </h2>
      <dl class="figures">
        for fact in findings.figures(plan.played) {
          <div><dt>{fact.label}</dt><dd>{fact.text}</dd></div>
        }
      </dl>
    </div>
    if not @finishes {
      <div class="part">
        <h3>"Blocked by"</h3>
        <ul class="blockers">
          for fact in findings.blocking(plan.played, plan.offered) {
            <li><b>{fact.label}</b>". {fact.text}"</li>
          }
        </ul>
      </div>
    }
    children()
    for caution in findings.cautions(plan.played) {
      <p class="caution"><Icon name={icons.triangle_alert}/>{caution}</p>
    }
  </section>
}

pub view FixButtons() {
  live lucky = plan.offered.filter(change => fixes.needs_luck(change, plan.chosen))
  live described = plan.offered.map(change => (change, findings.describe(change, plan.chosen)))

  <Fixes>
    for (change, text) in @described key text {
      <button
        class="small"
        aria-label="{text}{if @lucky.has(change) { ", with luck" } else { "" }}"
        on.click={plan.choose(change.applied_to(plan.chosen))}
      >
        if @lucky.has(change) { <Icon name={icons.dices}/> }
        {text}
      </button>
    }
    if not @lucky.is_empty() {
      <p class="muted luck-note">
        <span role="img" aria-label="“With luck”"><Icon name={icons.dices}/></span>
        "marks a fix that stalls if the old copies stop in another order."
      </p>
    }
  </Fixes>
}

pub view FixList() {
  <Fixes>
    <ul>
      for line in findings.fix_texts(plan.chosen, plan.offered) { <li>{line}</li> }
    </ul>
  </Fixes>
}

view Fixes(children: view()) {
  <div class="part">
    <h3>"Fix it"</h3>
    <div class="fixes">
      if plan.offered.is_empty() { {findings.no_fix} } else { children() }
    </div>
  </div>
}
