// The screen on which a shift is worked.
import ../map/picture { CountyMap }
import ../rules/roads { step_seconds }
import ./calls_panel { CallsPanel }
import ./coverage_panel { CoveragePanel }
import ./crews_panel { CrewsPanel }
import ./moves_panel { MovesPanel }
import ./own_move { Instructions, PostChoices }
import ./preview
import ./radio { Radio }
import ../state
import ./trouble_bar { TroubleBar }

pub view Desk() {
  // An ambulance glides from one step to the next, in the time that a step takes.
  live glide = F64(step_seconds) / state.speed.rate

  <div class="desk" style.--glide="{@glide}s">
    <aside class="roster"><CrewsPanel/><CallsPanel/></aside>
    <div class="stage">
      if state.picked is some(number) {
        <Instructions crew={state.today.crew(number)}/>
      } else {
        <TroubleBar/>
      }
      <CountyMap
        network={state.today.network}
        crews={state.today.crews}
        calls={state.today.open_calls()}
        preview={preview.effect}
        on.pick={state.pick(value)}
      >
        if state.picked is some(number) { <PostChoices crew={state.today.crew(number)}/> }
      </CountyMap>
      <Radio/>
    </div>
    <aside class="advice">
      <CoveragePanel network={state.today.network} crews={state.today.crews}/>
      <MovesPanel/>
    </aside>
  </div>
}
