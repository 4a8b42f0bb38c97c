import widgets/toasts
import widgets/tooltips
import ./desk/screen { Desk }
import ./desk/top_bar { TopBar }

view Page() {
  <div class="console dark">
    <TopBar/>
    <main><Desk/></main>
    <tooltips.Tooltips/>
    <toasts.ToastList/>
  </div>
}
