// The recipe for one batch.
import icons { Icon }
import widgets/menus
import widgets/range_slider { Range }
import ../rules/batch {
  Batch, Contour, EntryStep, Spot, entry_spacing, max_degrees, max_kernels, min_degrees,
}
import ../rules/harmony { Chord, Root, Voice, max_octave, min_octave }
import ../rules/pan { Burner }
import ../rules/timeline { step_ms, steps_per_second }
import ../state/current
import ../state/slides
import ../state/studio
import ./words

pub view BatchForm(burner: Burner, batch: Batch) {
  fn choose(changed: Batch) { studio.edit_pan(burner, :change_batch(changed)) }
  fn slide(changed: Batch) { slides.slide(burner, changed) }

  // An element that heard both presses and moves would capture the pointer from its slider.
  <div class="recipe" on.pointermove={slides.move(event)}>
    <Measure name="Kernels" figure="{batch.count}">
      <input
        type="range"
        aria-label="Kernels"
        min="1"
        max={max_kernels}
        value={batch.count}
        on.input={slide(Batch { ..batch, count: value })}
      />
    </Measure>
    <Measure name="Popping temperatures" figure="{batch.coolest}–{batch.hottest} °C">
      <SpanSlider
        range={Range { low: batch.coolest, high: batch.hottest }}
        limits={Range { low: min_degrees, high: max_degrees }}
        noun="popping temperature"
        on.slide={slide(Batch { ..batch, coolest: value.low, hottest: value.high })}
      />
    </Measure>
    <EntrySlider step={batch.goes_in} on.slide={slide(Batch { ..batch, goes_in: value })}/>
    <label>
      "Root"
      <select value={batch.root} on.change={choose(Batch { ..batch, root: value })}>
        for root in Root.all { <option value={root.name}>{root.label}</option> }
      </select>
    </label>
    <label>
      "Chord"
      <select value={batch.chord} on.change={choose(Batch { ..batch, chord: value })}>
        for chord in Chord.all { <option value={chord.name}>{chord.label}</option> }
      </select>
    </label>
    <Measure name="Octaves" figure="{batch.low_octave}–{batch.high_octave}">
      <SpanSlider
        range={Range { low: batch.low_octave, high: batch.high_octave }}
        limits={Range { low: min_octave, high: max_octave }}
        noun="octave"
        on.slide={slide(Batch { ..batch, low_octave: value.low, high_octave: value.high })}
      />
    </Measure>
    <label>
      "Voice"
      <select value={batch.voice} on.change={choose(Batch { ..batch, voice: value })}>
        for voice in Voice.all { <option value={voice.name}>{voice.label}</option> }
      </select>
    </label>
    <label>
      "Pitch as it heats"
      <select value={batch.contour} on.change={choose(Batch { ..batch, contour: value })}>
        for contour in Contour.all { <option value={contour.name}>{contour.label}</option> }
      </select>
    </label>
    <div class="actions">
      <button
        class="small"
        data-tip="Deal out the notes and temperatures afresh"
        on.click={choose(Batch { ..batch, seed: batch.seed +% 101 })}
      >
        <Icon name={icons.shuffle}/>"Shake"
      </button>
      <MoveMenu from={Spot { burner, corn: batch.corn }}/>
      <button class="small ghost" on.click={studio.edit_pan(burner, :tip_out(batch.corn))}>
        "Tip out batch"
      </button>
    </div>
  </div>
}

// The arrow keys would make a select choose each pan on the way, so this is a menu.
view MoveMenu(from: Spot) {
  live others = Burner.all.filter(it => it != from.burner and current.piece.pans.has(it))

  fn move_to(burner: Burner) {
    studio.move_batch(from, burner)

    // The panel is drawn afresh for the new pan, and this button with it.
    Window.focus("move-batch")
  }

  <menus.Menu id="move-batch" class="small" disabled={@others.is_empty()}>
    view label() { "Move to" }
    for burner in @others {
      pan = current.piece.pans.get(burner) else continue
      <menus.MenuItem disabled={not pan.has_room()} on.click={move_to(burner)}>
        {burner.title}
      </menus.MenuItem>
    }
  </menus.Menu>
}

// Labels a slider, and ends each of its slides. The browser reports no change if the thumb ends
// where it began, or if the touch is cancelled, so this follows the pointer too.
view Measure(name: Str, figure: Str, children: view()) {
  <div
    class="measure"
    on.pointerdown={slides.press(event)}
    on.pointerup={slides.finish()}
    on.pointercancel={slides.cancel(event)}
    on.touchend={slides.finish()}
    on.touchcancel={slides.finish()}
    on.change={slides.finish()}
  >
    {name}<b>{figure}</b>
    children()
  </div>
}

view EntrySlider(step: EntryStep, on.slide: EntryStep) {
  live latest = current.piece.steps() - entry_spacing
  live time = words.seconds(step * step_ms)

  <Measure name="Goes in at" figure={@time}>
    // A batch keeps a time that's past the end, and only the thumb stops short.
    <input
      type="range"
      aria-label="Goes in at"
      aria-valuetext={@time}
      min="0"
      max={in_seconds(@latest)}
      step={in_seconds(entry_spacing)}
      value={in_seconds(min(step, @latest))}
      on.input={on.slide(
        (value * F64(steps_per_second)).to_int() else panic("a slider has a number")
      )}
    />
  </Measure>
}

fn in_seconds(steps: Int) -> F64 { F64(steps) / F64(steps_per_second) }

view SpanSlider(range: Range, limits: Range, noun: Str, on.slide: Range) {
  // The slider needs a var of its own, which has to follow the batch through an Undo.
  var thumbs = range

  task follow {
    restart on range

    @thumbs = range
  }

  <range_slider.Slider
    class="span"
    aria-label="Range of {noun}s"
    min={limits.low}
    max={limits.high}
    low_label="Lowest {noun}"
    high_label="Highest {noun}"
    value={edit @thumbs}
    on.input={
      on.slide(@thumbs)
      if not slides.is_following { @thumbs = range }
    }
  />
}
