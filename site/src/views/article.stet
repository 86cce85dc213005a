// The clause as the treaty would print it.
import icons { Icon }
import widgets/toasts
import ../desk
import ../words/article

action copy_article() {
  skip if running

  if await Clipboard.write(article.plain_text(desk.clause, desk.register)) {
    toasts.show("The article was copied.", kind: :success)
  } else {
    toasts.show("This browser wouldn’t copy it. Select the text instead.", kind: :error)
  }
}

pub view Article() {
  <section class="panel paper" aria-label="The article as drafted">
    <header>
      <h2>"As drafted"</h2>
      <button class="ghost small" on.click={copy_article()}>
        <Icon name={icons.clipboard}/>"Copy article"
      </button>
    </header>
    <h3>{article.heading}</h3>
    <ol>
      for at, paragraph in article.paragraphs(desk.clause, desk.register) key at {
        <li>
          <p>{paragraph.text}</p>
          if not paragraph.items.is_empty() { <Lettered items={paragraph.items}/> }
          for place, route in paragraph.alternatives key place {
            <div class="alternative"><p>{route.text}</p><Lettered items={route.items}/></div>
          }
        </li>
      }
    </ol>
  </section>
}

view Lettered(items: List<Text>) {
  <ol class="lettered">
    for place, item in items key place { <li>{item}</li> }
  </ol>
}
