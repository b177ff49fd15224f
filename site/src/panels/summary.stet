// What the day's design comes to: what's wrong with it, and how much of each material it takes.
import icons { Icon }
import widgets/toasts
import ../rules/materials { Material, all_materials }
import ../rules/survey { Margin, Problem, mending_sag }
import ../scene/strands { Swatch }
import ../state/studio
import ../words { describe, ends_name, meters, strand_name }
import ./phrase { Phrase }

pub view Checks() {
  <section class="checks" aria-label="Checks" tabindex="-1">
    <h2>"Checks"</h2>
    if studio.plan.anchors.size < 2 {
      <p class="muted">"Begin with some poles and hooks, for the strands to hang from."</p>
    } else if studio.today.problems.is_empty() {
      <NoProblems/>
    }
    <ul>
      for index, problem in studio.today.problems key index { <ProblemRow problem={problem}/> }
    </ul>
  </section>
}

view NoProblems() {
  live opening = if studio.today.verdict() == :bare { "Only unlit lights are up. " } else { "" }

  match studio.headroom_check {
    :nothing_is_up => <p class="muted">"Nothing is hung yet. Pick String, and then two anchors."</p>
    :unchecked => <p class="unchecked">
      <Icon name={icons.triangle_alert}/>
      <span>"{@opening}Nothing touches. This day has no route, so no headroom was checked."</span>
    </p>
    :checked => <p class="all-clear">
      <Icon name={icons.circle_check}/><span>"{@opening}{all_clear_text(studio.margin)}"</span>
    </p>
  }
}

fn all_clear_text(margin: Margin?) -> Text {
  Margin { crossings, least } = margin else return "Nothing touches, and no strand crosses a route."
  count = crossings.with_noun("crossing", "crossings")
  "Nothing touches. Headroom is checked at {count}, with at least {meters(least)} to spare."
}

view ProblemRow(problem: Problem) {
  live words = describe(studio.plan, problem)

  <li class="problem">
    <button class="plain" on.click={select_culprit(problem)}>
      <strong>{@words.0}</strong>
      <span><Phrase text={@words.1}/></span>
    </button>
    if not problem.strands().is_empty() {
      <button class="small" aria-label="Fix: {@words.1}" on.click={mend(problem)}>"Fix"</button>
    }
  </li>
}

fn select_culprit(problem: Problem) {
  studio.select(match problem {
    :pole_in_route(pole, _) => :anchor(pole)
    else => :strand(problem.strands()[0])
  })
}

fn mend(problem: Problem) {
  for id in problem.strands() {
    strand = studio.plan.strands.get(id) else continue
    sag = mending_sag(studio.plan, id) else continue
    studio.change(plan => plan.set_sag(id, sag))
    toasts.show("{strand_name(studio.plan, strand)} now sags {meters(sag)}.", kind: :success)
    return
  }

  toasts.show("No sag clears everything. Try raising or moving an anchor.", kind: :warning)
}

pub view Lengths() {
  if not studio.today.strands.is_empty() {
    <section class="lengths" aria-label="Lengths">
      <h2>"Lengths along the curve"</h2>
      for material in all_materials key material.label() {
        if studio.today.length_of(material) > 0 { <MaterialTotal material={material}/> }
      }
      <p class="total">"In all " <b>{meters(studio.today.strands.sum(hung => hung.length))}</b></p>
    </section>
  }
}

view MaterialTotal(material: Material) {
  live strands = studio.today.strands.filter(hung => hung.strand.material == material)

  <details>
    <summary>
      <Swatch material={material}/>
      <span>"{material.label()} " <small>"× {@strands.size}"</small></span>
      " "
      <b>{meters(studio.today.length_of(material))}</b>
    </summary>
    for hung in @strands {
      <button class="plain strand-row" on.click={studio.select(:strand(hung.id))}>
        <span>{ends_name(studio.plan, hung.strand)}</span>
        " "
        <span>{meters(hung.length)}</span>
      </button>
    }
  </details>
}
