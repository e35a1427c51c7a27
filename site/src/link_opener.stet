// Opens the link that's in the address, or says that it can't.
import router
import ./editing
import ./link
import ./new_game

pub view LinkOpener(on.arrive) {
  var is_refused = false

  task open_link {
    run while link.is_link(router.fragment())
    restart on router.fragment()

    // Pasting a link into this tab counts as Back or Forward, which declines any open question. So
    // the news of that has to pass before this one is asked.
    if router.arrival == :back_forward { await sleep(50ms) }
    found = link.term_in(router.fragment())
    @is_refused = found is none
    on.arrive()
    if @is_refused { Window.scroll_into_view("refused-link") }
    if found is some(term) and await editing.try_to_leave() {
      new_game.choose(:term(term))
      await until not new_game.is_asking
    }

    // It has been answered, so a reload mustn't open it again.
    router.replace(safe_href(router.url.cut('#').0) else "#")
  }

  if @is_refused {
    <div id="refused-link" class="refused-link">
      <p role="alert">
        <b>"This link can't be opened."</b>
        " It's damaged, or its term breaks the rules. Nothing has changed."
      </p>
      <button on.click={@is_refused = false}>"Dismiss"</button>
    </div>
  }
}
