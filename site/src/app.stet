import widgets/tabs
import widgets/toasts
import widgets/tooltips
import ./desk/desk { Desk }
import ./state
import ./desk/top_bar { TopBar }
import ./review/review { Review }

view Page() {
  <div class="console dark">
    <TopBar/>
    <main>
      <tabs.Panel id="screens" class="screen">
        match state.screen {
          :desk => <Desk/>
          :review => <Review/>
        }
      </tabs.Panel>
    </main>
    <tooltips.Tooltips/>
    <toasts.ToastList/>
  </div>
}
