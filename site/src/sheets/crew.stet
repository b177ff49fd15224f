// One day on paper, for the people on the ladders. Each of its sections has a file in crew/.
import icons { Icon }
import ../panels/phrase { Phrase }
import ../rules/changeover { changeover_for }
import ../rules/materials { Flower }
import ../state/studio
import ../words { day_title, describe }
import ./crew/anchor_table { AnchorTable }
import ./crew/chores { Chores }
import ./crew/ground_plan { GroundPlan }
import ./crew/store { Store }
import ./crew/strand_table { StrandTable }

pub view CrewSheet() {
  live changeovers = Flower.all.map(flower => changeover_for(studio.plan, flower, studio.day))

  <article class="sheet">
    <header>
      <hgroup>
        <h2>{day_title(studio.plan, studio.day)}</h2>
        <p>"Sag is measured halfway across, down from a straight line between the two anchors."</p>
      </hgroup>
      <button on.click={Window.print()}><Icon name={icons.printer}/>"Print"</button>
    </header>
    for index, problem in studio.today.problems key index {
      (title, detail) = describe(studio.plan, problem)
      <p class="alert danger"><span><b>"{title}."</b>" "<Phrase text={detail}/></span></p>
    }
    if studio.headroom_check == :unchecked {
      <p class="alert warning">
        <span><b>"Headroom wasn't checked."</b>" This day has no route."</span>
      </p>
    }
    <div class="layout"><GroundPlan/><AnchorTable/></div>
    <Chores changeovers={@changeovers}/>
    <StrandTable changeovers={@changeovers}/>
    <Store changeovers={@changeovers}/>
  </article>
}
