// Lets several people take turns in one browser, each with their own journey and record.
import icons { Icon }
import unicode
import widgets/dialog
import ./person { Name }
import ./state

pub view PlayerButton() {
  var is_open = false

  <button
    class="ghost player"
    aria-label="Playing as {state.player.name}"
    on.click={@is_open = true}
  >
    <Icon name={icons.users}/><span>{state.player.name}</span>
  </button>
  if @is_open { <People on.close={@is_open = false}/> }
}

view People(on.close) {
  var typed = ""

  live name = Name.of(unicode.trim(@typed))
  live is_taken = @name is some(name) and state.book.find(name) is not none

  fn join() {
    state.join(@name else return)
    on.close()
  }

  fn rename() {
    state.rename(@name else return)
    @typed = ""
  }

  <dialog.Dialog aria-label="Who's playing?" on.close={on.close()}>
    <h2>"Who's playing?"</h2>
    <ul tabindex="-1">
      for person in state.book.people key person.name {
        <Player name={person.name} on.choose={on.close()}/>
      }
    </ul>
    <form on.submit={join()}>
      <label>
        "Name"
        <input maxlength="24" autocomplete="off" value={edit @typed}/>
        <small>
          if @is_taken {
            "That name is already here."
          } else {
            "Each player has their own journey and record, kept in this browser."
          }
        </small>
      </label>
      <footer>
        <button type="button" class="ghost" on.click={on.close()}>"Close"</button>
        <button
          type="button"
          disabled={not (@name is some(name) and state.book.can_rename(name))}
          on.click={rename()}
        >
          "Rename me"
        </button>
        <button class="primary" disabled={@name is none or @is_taken}>"Add player"</button>
      </footer>
    </form>
  </dialog.Dialog>
}

view Player(name: Text, on.choose) {
  <li>
    <button
      class="choice"
      aria-pressed={name == state.player.name}
      on.click={
        state.choose(name)
        on.choose()
      }
    >
      {name}
    </button>
    <button class="ghost icon" aria-label="Remove {name}" on.click={remove(name)}>
      <Icon name={icons.trash}/>
    </button>
  </li>
}

action remove(name: Text) {
  skip if running

  detail = "Their journey, their matches and their record will be gone for good."
  if await dialog.confirm(
    "Remove {name}?",
    detail: detail,
    accept: "Remove",
    is_destructive: true,
  ) {
    state.remove(name)
  }
}
