import widgets/dialog
import widgets/tabs
import widgets/toasts
import widgets/tooltips
import ./desk/desk { Desk }
import ./state
import ./desk/top_bar { TopBar }
import ./help
import ./review/review { Review }

view Page() {
  <div class="console dark" on.keydown={help.press(event)}>
    <TopBar/>
    <main>
      <tabs.Panel id="screens" class="screen">
        match state.screen {
          :desk => <Desk/>
          :review => <Review/>
        }
      </tabs.Panel>
    </main>
    <help.Help/>
    <dialog.ConfirmDialog/>
    <tooltips.Tooltips/>
    <toasts.ToastList/>
  </div>
}
