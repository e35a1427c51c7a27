// The bar that sticks under the board, in a game and in the editor. Spacers lie unseen under the
// caption, to hold room for the others that it may show.

pub view DeskFrame(alert: view(), caption: view(), spacers: view(), buttons: view()) {
  <section class="desk" aria-label="Your desk" tabindex="-1">
    alert()
    <div class="captions">
      <div class="caption" role="status">caption()</div>
      spacers()
    </div>
    <div class="buttons">buttons()</div>
  </section>
}

pub view Spacer(children: view()) { <div class="spacer">children()</div> }

// This is a caption's headline while the page is working something out.
pub view Thinking(children: view()) { <h2 class="thinking">children()</h2> }
