// The card, and what's beside it: its threads, why it can't be kept yet, and the doily it would
// make.
import browser
import icons { Icon }
import widgets/dialog
import ./card
import ./design { Design }
import ./doily { Doily }
import ./pricking { Pricking }
import ./sag
import ./strands
import ./strokes
import ./track { Track }

pub view Editor() {
  if not card.is_open { return }

  <dialog.Dialog class="editor" aria-label="Pricking card" on.close={card.close()}>
    <div class="desk" class.flawed={card.needs_mending}>
      <header>
        <h2>"Prick " <em>"your own"</em></h2>
        if card.kept_design is not none {
          <button type="button" class="small" on.click={card.delete()}>"Delete"</button>
        }
        <button type="button" class="plain tool" aria-label="Close" on.click={card.close()}>
          <Icon name={icons.x}/>
        </button>
      </header>
      <div class="mount"><Pricking/></div>
      <div class="notes">
        <div class="next">
          <p>{next_step()}</p>
          <button type="button" disabled={card.threads.is_empty()} on.click={card.take_back()}>
            <Icon name={icons.undo_2}/>
            "Take back"
          </button>
        </div>
        <p id="flaw" role="status">{standing()}</p>
        <Legend/>
        <ol aria-label="Threads" tabindex="-1">
          for number, thread in card.threads key number { <Row number={number} thread={thread}/> }
        </ol>
        <Preview/>
        if card.kept_design is some(shared) { <Sharing shared={shared}/> }
      </div>
      <Keeping/>
    </div>
  </dialog.Dialog>
}

fn next_step() -> Text {
  if card.draft.loose_end() is some(end) {
    return "Lead thread {card.threads.size} on from {end.name()} to a bright hole."
  }

  if card.draft.is_full() { return "That's six threads, which is all that fit." }
  "Start thread {card.threads.size + 1} at a hole in row 0."
}

fn standing() -> Text {
  match card.verdict {
    some(:flawed(found)) => found.words()
    some(:playable(_)) => "It holds in one piece."
    none => "Trying it out…"
  }
}

view Legend() {
  <p class="legend">
    <span class="filled">"A filled ring is where the later thread goes over, "</span>
    <span class="hollow">"and a hollow one where it goes under."</span>
  </p>
}

view Row(number: Int, thread: Track) {
  live passes = card.pattern.requests_for(number).map(each => each.crossing.pass().name)

  <li class.marked={card.marked.has(number)}>
    <span class="spool" style.background-color={strokes.dye(number)}>"{number + 1}"</span>
    <div>
      <strong>{thread.name()}</strong>
      if not @passes.is_empty() { <small>{@passes.join(", ")}</small> }
    </div>
    <button
      type="button"
      class="small"
      aria-label="Mirror thread {number + 1}"
      title="Add its mirror image"
      disabled={not card.draft.may_mirror(number)}
      on.click={card.mirror(number)}
    >
      "Mirror"
    </button>
    <button
      type="button"
      class="plain tool"
      aria-label="Remove thread {number + 1}"
      title="Remove it"
      on.click={card.remove(number)}
    >
      <Icon name={icons.trash_2}/>
    </button>
  </li>
}

view Preview() {
  <figure>
    <Doily
      name="card"
      woven={sag.hang(strands.planned(card.pattern), 1.0)}
      repeats={12}
      weight={7.0}
      label="The doily that it would make"
    />
    <figcaption>
      "{card.pattern.pins.size.with_noun("pin", "pins")} and "
      {card.pattern.requests.size.with_noun("crossing", "crossings")}
    </figcaption>
  </figure>
}

view Sharing(shared: Design) {
  var origin = window.origin
  var outcome = ""

  live link = "{@origin}/#{shared.fragment()}"

  action copy_link() {
    skip if running

    is_copied = await Clipboard.write(@link)
    @outcome = if is_copied {
      "Copied."
    } else {
      "This browser wouldn't copy it. Select it, and copy it."
    }
  }

  <div class="sharing">
    if card.has_changes {
      <p>"Keep your changes, and they'll have a link to share."</p>
    } else {
      <input aria-label="Link" readonly value={@link}/>
      <button type="button" on.click={copy_link()}><Icon name={icons.link}/>"Copy link"</button>
      <p role="status">{@outcome}</p>
    }
  </div>
}

view Keeping() {
  <form on.submit={card.keep()}>
    if card.refusal is some(refusal) { <p id="refusal" role="alert">{refusal.words()}</p> }
    <input
      id="pattern-name"
      aria-label="Name"
      aria-describedby="refusal"
      placeholder="Name your pattern"
      autocomplete="off"
      value={card.name}
      on.input={card.set_name(value)}
    />
    <button class="primary" aria-describedby="flaw" disabled={card.first_flaw is not none}>
      "Keep it"
    </button>
  </form>
}
