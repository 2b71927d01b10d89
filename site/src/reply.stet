// Whether a friend's link is still to be added to a player's matches. inbox.stet tells how a reply
// gets from its tab to the logbook.
import json { Json }
import ./logbook { Logbook, only_moves }
import ./matches { Link, is_same_name }
import ./person { Person }

// A link that was shown to the player with this number. They had removed its match `removals` times
// when it was opened, and it lapses when they next do.
pub data Reply { link: Link, player: Int, removals: Int }
pub Reply is Json { is_saved = true }

// `opened` is the logbook as it was when the link was opened. The player may only have joined
// since.
pub fn Reply.new(link: Link, player: Int, opened: Logbook) -> Reply {
  person: read Person? = opened.people.first_where(one => one.number() == player)
  Reply { link, player, removals: person?.times_removed(link.rivers.id()) else 0 }
}

// Whether it's this person's to keep, and isn't kept yet.
pub fn Reply.is_owed_to(self, person: Person) -> Bool {
  @player == person.number()
    and person.times_removed(@link.rivers.id()) <= @removals
    and person.news_in(@link) == :newcomer
}

// Like a move, it only counts on the turn of the player with this name.
pub fn Reply.deliver(self, edit book: Logbook, name: Str) {
  spec was = (old book).player()
  spec id = @link.rivers.id()
  claim only_moves(name, old book, book)
  claim if @player != was.number() { identical(book, old book) }
  claim if was.name == name and @is_owed_to(was) {
    book.player().friends_in(id) == was.friends_in(id) + [@link.card]
  } else {
    identical(book, old book)
  }

  if @is_owed_to(book.player()) { book.add_friend(name, @link) }
}

// The rules below are about a link that was opened when the logbook was `opened`, and is still
// showing `now`. The player who has the turn was then at `index`, and nobody else had their number.
spec fn was_at(index: Int, opened: Logbook, now: Logbook) -> Bool {
  0 <= index < opened.people.size and every i, person in opened.people {
    (person.number() == now.player().number()) == (i == index)
  }
}

// An open link never undoes a removal, whatever else has happened since.
pub proof fn removed_friend_stays_away(opened: Logbook, now: Logbook, index: Int, link: Link) {
  require was_at(index, opened, now)
  require now.player().times_removed(link.rivers.id())
    > opened.people[index].times_removed(link.rivers.id())
  claim identical(with_open_link(opened, now, link), now)
}

// Without such a removal, a friend who answers rivers that the player has guessed at is kept.
pub proof fn shown_reply_is_kept(opened: Logbook, now: Logbook, index: Int, link: Link) {
  require was_at(index, opened, now)
  require now.player().times_removed(link.rivers.id())
    == opened.people[index].times_removed(link.rivers.id())
  require link.sender != now.player().number()
  require not now.player().progress_in(link.rivers).guesses.is_empty()
  claim if with_open_link(opened, now, link) returns after {
    any friend in after.player().friends_in(link.rivers.id()) {
      is_same_name(friend.name, link.card.name)
    }
  }
}

fn with_open_link(opened: Logbook, now: Logbook, link: Link) -> Logbook {
  var after = copy now
  Reply(link, now.player().number(), opened).deliver(edit after, now.player().name)
  after
}
