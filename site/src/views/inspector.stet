// The panel that sets up the selected pan and its batches.
import icons { Icon }
import widgets/tabs
import ../rules/batch { Batch, Spot }
import ../rules/heat { Metal }
import ../rules/pan { Burner, Pan }
import ../state/selection
import ../state/studio
import ./batch_form { BatchForm }

pub view Inspector(burner: Burner, pan: Pan, shown: Batch?) {
  <header>
    <h2>{burner.title}</h2>
    <button class="small" disabled={not pan.has_room()} on.click={studio.pour_batch(burner)}>
      <Icon name={icons.plus}/>"Pour a batch"
    </button>
    <button
      class="small ghost icon"
      aria-label="Remove {burner.title}"
      data-tip="Remove this pan"
      on.click={studio.remove_pan(burner)}
    >
      <Icon name={icons.trash_2}/>
    </button>
  </header>
  <select
    aria-label="Metal"
    value={pan.metal}
    on.change={studio.edit_pan(burner, :set_metal(value))}
  >
    for metal in Metal.all {
      <option value={metal.name}>"{metal.label}, {metal.manner} to heat and cool"</option>
    }
  </select>
  if shown is some(batch) {
    <tabs.Tabs
      id="batches"
      class="batches"
      aria-label="Batches"
      items={pan.batches.map(it => it.corn)}
      selected={batch.corn}
      on.select={selection.choose_batch(Spot { burner, corn: value })}
    >
      view label(corn) {
        <span class="swatch" style.background-color={corn.color}></span>{corn.label}
      }
    </tabs.Tabs>
    <tabs.Panel id="batches">
      <BatchForm key={batch.corn} burner={burner} batch={batch}/>
    </tabs.Panel>
  } else {
    <p class="empty">"There are no kernels in this pan."</p>
  }
}
