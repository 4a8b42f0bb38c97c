import widgets/toasts
import ./desk/screen { Desk }
import ./desk/top_bar { TopBar }

view Page() {
  <div class="console dark">
    <TopBar/>
    <main><Desk/></main>
    <toasts.ToastList/>
  </div>
}
