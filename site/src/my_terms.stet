// The part of Terms that lists the terms that have been drawn.
import browser
import storage
import widgets/dialog
import ./copier { Copier }
import ./draft { Draft }
import ./editing
import ./link
import ./new_game
import ./shelf { Kept, Obstacle }
import ./term_tile { TermTile }

data Shared { kept: Kept, address: Text, is_copied: Bool }

pub view MyTerms(just_saved: Text?, on.close) {
  var all = shelf.list()
  var not_deleted: Obstacle? = none
  var shared: Shared? = none
  live other_tabs = storage.watch(shelf.key_prefix, on.outside_change: @all = shelf.list())

  fn redraw(kept: Kept) {
    editing.open(Draft.copy_of(kept.term), replacing: kept)
    on.close()
  }

  action copy_link(kept: Kept) {
    restart if running

    address = "{window.location.href.cut('#').0}#{link.fragment_for(kept.term)}"
    @shared = Shared { kept, address, is_copied: await Copier.write(address) is :copied }
    Window.scroll_into_view("shared")
  }

  action delete(kept: Kept) {
    skip if running

    is_sure = await dialog.confirm(
      "Delete this term?",
      detail: "“{kept.term.title}” will be gone from My terms. Links to it will still work.",
      accept: "Delete",
      decline: "Keep it",
      is_destructive: true,
    )
    if not is_sure { return }
    @not_deleted = shelf.delete(kept)
    @all = shelf.list()
    if @not_deleted is not none { Window.scroll_into_view("not-deleted") }
  }

  <section class="my-terms" aria-label="My terms" tabindex="-1">
    <h3>"My terms"</h3>
    <p>
      if @all.is_empty() { "You haven't saved any yet. " }
      "In a term that you draw, the class has just the steps that you give it, and there are no stars."
    </p>
    if @not_deleted is some(obstacle) {
      <p id="not-deleted" role="alert" class="danger">
        match obstacle {
          :changed => "Another tab changed that term, so it wasn't deleted."
          :browser_refused => "This browser wouldn't delete that term."
        }
      </p>
    }
    <ul>
      for kept in @all {
        title = kept.term.title
        <li>
          <TermTile
            term={kept.term}
            autofocus={just_saved == kept.id}
            on.click={
              new_game.choose(:term(kept.term))
              on.close()
            }
          />
          <div class="row">
            <button class="small" aria-label="Edit {title}" on.click={redraw(kept)}>"Edit"</button>
            <button class="small" aria-label="Copy link to {title}" on.click={copy_link(kept)}>
              "Copy link"
            </button>
            <button class="small ghost" aria-label="Delete {title}" on.click={delete(kept)}>
              "Delete"
            </button>
          </div>
          if @shared is some(shared) and shared.kept == kept { <LinkNote shared={shared}/> }
        </li>
      }
    </ul>
  </section>
}

view LinkNote(shared: Shared) {
  <div id="shared" role="status">
    if shared.is_copied {
      "The link is copied."
    } else {
      <label>
        "It couldn't be copied, so here it is:"
        <textarea readonly autofocus value={shared.address} on.mount={element.select()}></textarea>
      </label>
    }
  </div>
}
