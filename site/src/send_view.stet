// Offers links to copy and send to a friend.
import browser
import icons { Icon }
import unicode
import widgets/dialog
import ./journey { Round }
import ./links
import ./matches { Rivers }
import ./person { Name, is_unnamed }
import ./state

// `children` go beside the button.
pub view LinkBox(fragment: Text, label: Str, hint: Text, children: view() = view() {}) {
  var page_address = window.location.href
  var notice = hint

  link = "{@page_address.cut('#').0}#{fragment}"

  <label>{label} <input readonly value={link}/></label>
  <div class="row">
    <button
      id="copy-link"
      class="primary"
      on.click={
        @notice = if await Clipboard.write(link) {
          "Copied. Send it to a friend."
        } else {
          "This browser wouldn't copy it, so copy it from the box."
        }
      }
    >
      <Icon name={icons.link}/>"Copy link"
    </button>
    children()
  </div>
  <p class="muted" role="status">{@notice}</p>
}

// The player's link for rivers that they've finished, or first, a question about their name.
pub view MatchLink(rivers: Rivers, rounds: List<Round>) {
  <div class="stack sending">
    if state.player.link(rivers) is some(link) {
      code = links.write(link, rounds)
      <LinkBox
        key={code}
        fragment="match={code}"
        label="Your match link"
        hint="It holds the rivers, your name and guesses, and your figure for tight curls. Nothing is uploaded."
      />
    } else {
      <Naming/>
    }
  </div>
}

view Naming() {
  var typed = ""

  live name = Name.of(unicode.trim(@typed))
  live problem = match @name {
    some(name) if is_unnamed(name) => some("A friend wouldn't know who that is.")
    some(name) if not state.book.can_rename(name) => some("That name is already here.")
    else => none
  }

  // The form goes, and the link takes its place.
  fn rename() {
    state.rename(@name else return)
    Window.focus("copy-link")
  }

  <form class="stack" on.submit={rename()}>
    <label>"Your name" <input maxlength="24" autocomplete="off" value={edit @typed}/></label>
    <div class="row">
      <button class="primary" disabled={@name is none or @problem is not none}>
        "Get my link"
      </button>
    </div>
    <p class="muted" role="status">
      {@problem else "It goes in the link, so that your friend knows whose it is."}
    </p>
  </form>
}

// A verdict has no room for a link, so there it's in a dialog.
pub view SendButton(rivers: Rivers, rounds: List<Round>) {
  var is_open = false

  <button class="send" aria-label="Send as a match" on.click={@is_open = true}>
    "Send"<span class="wide-only">" as a match"</span>
  </button>
  if @is_open {
    <dialog.Dialog aria-label="Send a match" on.close={@is_open = false}>
      <h2>"Send a match"</h2>
      <MatchLink rivers={rivers} rounds={rounds}/>
      <footer><button class="ghost" on.click={@is_open = false}>"Close"</button></footer>
    </dialog.Dialog>
  }
}
