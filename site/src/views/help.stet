// How to play, and the way to start over.
import widgets/dialog
import widgets/shortcuts
import ../game
import ../keys
import ../rules/pattern { memory_span }

pub view Help(on.close) {
  <dialog.Dialog class="help" aria-label="How to play" on.close={on.close()}>
    <h2 tabindex="-1" autofocus>"How to run a booth"</h2>
    <dl class="topics">
      <Topic title="Turn or nudge">
        "A turn throws every shard to a new place, and you can click or drag the glass to make one. "
        "A nudge only shifts them, which can keep a good view but risks a repeat."
      </Topic>
      <Topic title="The wedge">
        "The mirrors reflect one wedge of the chamber, and only the glass in it earns. Narrower "
        "mirrors multiply the pay, but catch less glass."
      </Topic>
      <Topic title="What pays">
        "Each clear color pays, and so does each blend where colors overlap. A little of many beats "
        "a lot of one. Viewers tip if their favorite shows clear."
      </Topic>
      <Topic title="Mud">
        "Where shards pile up, their depths add. Past what your lamp can shine through they turn "
        "to mud, which earns nothing and cuts the rest. Dear glass is deep, so it's the first to go."
      </Topic>
      <Topic title="Repeats">
        "The crowd remembers the last {memory_span} patterns, by their mirrors and the main color of "
        "their heart, middle and rim. A repeat earns a half, then a third, and so on."
      </Topic>
      <Topic title="The tip jar">
        "Buy one, and viewers round their ticket up to the next multiple of 5¢. They won't for a "
        "repeat of a view so poor that it pays just 5¢ fresh."
      </Topic>
      <Topic title="Pins">
        "Between turns, tap a shard in the chamber's picture to pin or free it, or Tab to it and press "
        "Enter. It stays still while the rest tumble. You start with one pin, and can buy two more."
      </Topic>
      <Topic title="Commissions">
        "Each patron on offer pays a fee, once, for a fresh peep with the reflections and the main "
        "colors that they ask for. A repeat fills nothing. Fill all ten to earn a rosette."
      </Topic>
      <Topic title="Pruning">
        "The Shards tab shows what each one adds. Put the spoilers in the drawer, and work your "
        "way up to Best in Fair."
      </Topic>
    </dl>
    <shortcuts.Sheet class="keys" commands={keys.commands}/>
    <footer class="row">
      <button class="ghost" on.click={if await confirm_start_over() { await on.close() }}>
        "Start over"
      </button>
      <button class="primary end" on.click={on.close()}>"Back to the booth"</button>
    </footer>
  </dialog.Dialog>
}

view Topic(title: Str, children: view()) {
  <div><dt>{title}</dt><dd>children()</dd></div>
}

fn confirm_start_over() -> Bool {
  is_sure = await dialog.confirm(
    "Start over?",
    detail: "Your money, glass, pins, commissions and album will be gone for good.",
    accept: "Pack up the booth",
    is_destructive: true,
  )

  if is_sure { game.start_over() }
  is_sure
}
