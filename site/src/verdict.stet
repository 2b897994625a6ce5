// Says whether the update finishes, and if it doesn't, why not and what would help.
import icons { Icon }

import ./findings
import ./plan

pub view Verdict(children: view()) {
  live finishes = plan.played.outcome == :finishes

  <section class="box verdict" class.finishes={@finishes} aria-label="Verdict" tabindex="-1">
    <div class="summary">
      <h2 aria-live="polite">
        <Icon name={if @finishes { icons.circle_check } else { icons.octagon_alert }}/>
        {findings.headline(plan.played)}
      </h2>
      <dl class="figures">
        for fact in findings.figures(plan.played) {
          <div><dt>{fact.label}</dt><dd>{fact.text}</dd></div>
        }
      </dl>
    </div>
    if not @finishes {
      <div class="part">
        <h3>"Blocked by"</h3>
        <ul class="blockers">
          for fact in findings.blocking(plan.played, plan.diagnosis) {
            <li><b>{fact.label}</b>". {fact.text}"</li>
          }
        </ul>
      </div>
    }
    children()
    for caution in findings.cautions(plan.played) {
      <p class="caution"><Icon name={icons.triangle_alert}/>{caution}</p>
    }
  </section>
}

pub view FixButtons() {
  <Fixes>
    for offer in plan.diagnosis.offers key offer.on_button() {
      <button
        class="small"
        aria-label={offer.spoken()}
        on.click={plan.choose(offer.change.applied_to(plan.chosen))}
      >
        if offer.needs_luck() { <Icon name={icons.dices}/> }
        {offer.on_button()}
      </button>
    }
    if plan.diagnosis.offers.any(it => it.needs_luck()) {
      <p class="muted luck-note">
        <span role="img" aria-label="“With luck”"><Icon name={icons.dices}/></span>
        "marks a fix that stalls if the old copies stop in another order."
      </p>
    }
  </Fixes>
}

pub view FixList() {
  <Fixes>
    <ul>
      for offer in plan.diagnosis.offers key offer.on_sheet() { <li>{offer.on_sheet()}</li> }
    </ul>
  </Fixes>
}

view Fixes(children: view()) {
  <div class="part">
    <h3>"Fix it"</h3>
    <div class="fixes">
      if plan.diagnosis.offers.is_empty() { {findings.no_fix} } else { children() }
    </div>
  </div>
}
