// Plays a match, whether it came in a link or was kept, and then shows its standings.
import ./inbox { OpenLink }
import ./journey { Round, round_count }
import ./journey_view { Stops }
import ./links { Refusal }
import ./match_wording
import ./matches { Link, Rivers, is_same_name }
import ./person { News }
import ./round_view { RoundView }
import ./send_view { SendButton }
import ./standings { rival_in }
import ./standings_view { Standings }
import ./state

type Opened = accepted(Link, List<Round>) | refused(Refusal)

fn open(code: Str) -> Opened {
  (link, rounds) = links.open(code) catch why { return :refused(why) }
  :accepted(link, rounds)
}

pub view LinkedMatch(code: Text) {
  live opened = open(code)

  <OpenLink link={if @opened is :accepted(link, _) { some(link) } else { none }}/>
  match @opened {
    :accepted(link, rounds) => <MatchView
      key={state.player.number()}
      rivers={link.rivers}
      rounds={rounds}
      link={link}
    />
    :refused(why) => <NoMatch
      headline="This match can't be played"
      detail="{match_wording.refusal(why)} Nothing here has changed."
    />
  }
}

// `id` is that of the match's rivers.
pub view KeptMatch(id: Text) {
  live rivers = state.player.matches.get(id)?.rivers
  live rounds = @rivers?.rounds()

  if @rivers is some(rivers) and @rounds is some(rounds) {
    <MatchView key={(id, state.player.number())} rivers={rivers} rounds={rounds} link={none}/>
  } else {
    <NoMatch
      headline="This match isn't here"
      detail="This address only opens a match for the player who kept it, and until they remove it. To play a friend, ask for the link under their standings."
    />
  }
}

view NoMatch(headline: Str, detail: Str) {
  <main class="sheet">
    <hgroup><h2>{headline}</h2><p>{detail}</p></hgroup>
    <div class="row"><a class="button primary" href="#play">"Play another river"</a></div>
  </main>
}

view MatchView(rivers: Rivers, rounds: List<Round>, link: Link?) {
  // A scribble is over once it's guessed, so this holds the standings back for its verdict.
  var holds_verdict = rivers is :scribble(_) and state.player.progress_in(rivers).round == 0

  live progress = state.player.progress_in(rivers)
  live news = link.map(came => state.player.news_in(came))
  live kept = state.player.friends_in(rivers.id())
  live friends = match link {
    some(came) if @news == News.invitation or @news == News.newcomer => @kept + [came.card]
    else => @kept
  }

  live notice = if link is some(came) and @news == News.clash {
    @kept.first_where(friend => is_same_name(friend.name, came.card.name)).map(match_wording.clash)
  } else {
    none
  }

  // It may have been opened from far down Record.
  task start_at_top { Window.scroll("html", 0, 0) }

  fn go_on() {
    if rivers is :journey(seed) { state.go_on(:in_match, seed) } else { @holds_verdict = false }
  }

  number = if @holds_verdict { 0 } else { @progress.round }

  if rounds.get(number) is some(round) and @friends.first() is some(first) {
    tool = first.guesses[number].kind
    <main class="game">
      <RoundView
        key={(number, tool)}
        round={round}
        only_tool={tool}
        rival={rival_in(number, first, @progress)}
        answer={@progress.guesses.get(number)}
        on.answer={state.answer(:in_match, rivers, number, value, round.turning(), link: link)}
      >
        if rivers is :scribble(_) { <SendButton rivers={rivers} rounds={rounds}/> }
        <button class="primary" autofocus on.click={go_on()}>
          if number + 1 < rounds.size { "Next river" } else { "See standings" }
        </button>
      </RoundView>
      <p class="cartouche">
        <strong>"A match from {link?.card.name else first.name}"</strong>
        if rivers is :journey(_) {
          <Stops round={number}/>
          <span>"Round {number + 1} of {round_count}"</span>
          <span class="totals">
            {match_wording.running_totals(state.player.card(rivers), @friends, @progress)}
          </span>
        }
        if @notice is some(words) { <span class="notice" role="alert">{words}</span> }
      </p>
    </main>
  } else {
    <Standings rivers={rivers} rounds={rounds} friends={@friends} notice={@notice}/>
  }
}
