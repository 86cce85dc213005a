import icons { Icon }
import site
import widgets/toasts
import ./desk
import ./views/article { Article }
import ./views/verdict { Verdict }

const config = site.Config { base: "./" }

view Page() {
  <div class="page">
    <header class="masthead">
      <h1><Icon name={icons.scroll_text}/>"Treaty Commencement Clause Builder"</h1>
      <p class="treaty-title">{desk.treaty.title}</p>
    </header>
    <main class="desk">
      <div class="drafting"><Article/></div>
      <div class="findings"><Verdict/></div>
    </main>
    <toasts.ToastList/>
  </div>
}
