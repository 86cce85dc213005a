// The top of the page, with the treaty's title and the commands that apply to all of it.
import icons { Icon }
import ../desk
import ./treaty_menus { TreatyMenus }

pub view Masthead() {
  <header>
    <h1><Icon name={icons.scroll_text}/>"Treaty Commencement Clause Builder"</h1>
    <div class="row commands">
      <TreatyMenus/>
      <button
        class="ghost icon"
        aria-label="Undo"
        data-tip="Undo"
        disabled={not desk.can_undo}
        on.click={desk.undo_change()}
      >
        <Icon name={icons.undo_2}/>
      </button>
      <button
        class="ghost icon"
        aria-label="Redo"
        data-tip="Redo"
        disabled={not desk.can_redo}
        on.click={desk.redo_change()}
      >
        <Icon name={icons.redo_2}/>
      </button>
    </div>
    <input
      aria-label="Title of the treaty"
      placeholder="Title of the treaty"
      value={desk.treaty.title}
      on.input={desk.retitle(value)}
      on.blur={desk.finish_title()}
    />
  </header>
}
