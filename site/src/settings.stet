// The panels for the tolerances and the shelf.
import widgets/combobox { MultiSelect, Option }
import ./mm { Thickness }
import ./shelf { max_sheets_in_stack }
import ./shoe { Material }
import ./stance { Tolerance, Tolerances }
import ./workshop { set_tolerances }

const common_thicknesses: List<Thickness> = [
  10, 15, 18, 20, 25, 30, 35, 40, 45, 50, 60, 70, 80, 100, 120,
]

pub view TolerancePanel() {
  limits = workshop.tolerances

  <div class="stack">
    <Slider
      label="Left against right"
      hint="A difference between the shoes that nobody asked for."
      limit={limits.level}
      on.slide={set_tolerances(Tolerances { ..limits, level: value })}
    />
    <Slider
      label="Tipping forward"
      hint="How much more the heel may rise than the ball."
      limit={limits.forward}
      on.slide={set_tolerances(Tolerances { ..limits, forward: value })}
    />
    <Slider
      label="Tipping back"
      hint="How much more the ball may rise than the heel."
      limit={limits.back}
      on.slide={set_tolerances(Tolerances { ..limits, back: value })}
    />
    <Slider
      label="A customer's build-up"
      hint="How far off it may be. Missing it by more than half never passes."
      limit={limits.build_up}
      on.slide={set_tolerances(Tolerances { ..limits, build_up: value })}
    />
    <button disabled={limits == Tolerances {}} on.click={set_tolerances(Tolerances {})}>
      "Reset tolerances"
    </button>
  </div>
}

view Slider(label: Str, hint: Str, limit: Tolerance, on.slide: Tolerance) {
  <label>
    <span class="row">{label}<output class="end">"{mm.plain(limit)} mm"</output></span>
    <input
      type="range"
      min="0"
      max="100"
      aria-label={label}
      aria-valuetext="{mm.plain(limit)} mm"
      value={limit}
      on.input={on.slide(value)}
    />
    <small>{hint}</small>
  </label>
}

pub view ShelfPanel() {
  <div class="stack">
    <p class="muted">
      "Your sheets, in mm. A fix stacks up to {max_sheets_in_stack} of one material. To add a sheet, type its thickness and press Enter."
    </p>
    for material in Material.all { <SheetsOf material={material}/> }
  </div>
}

view SheetsOf(material: Material) {
  var typed = ""
  var refused: Text? = none
  live stocked = options_for(workshop.stock.thicknesses(material))

  // Enter takes the first option that isn't stocked, which for a second "3" would be 3.5.
  live is_repeat = @stocked.any(option => option.label == @typed)
  live offered =
    options_for(common_thicknesses).filter(it => not @is_repeat and it.label.starts_with(@typed))

  fn restock(chosen: [Option]) {
    @refused = chosen.first_where(option => thickness_of(option) is none)?.label
    workshop.restock(material, chosen.filter_map(option => thickness_of(option)))
  }

  <div class="sheets {material.name}">
    <b>{material.label}</b>
    <MultiSelect
      aria-label="{material.label} sheets"
      allows_custom={true}
      chosen={@stocked}
      options={@offered}
      on.search={@typed = value}
      on.change={restock(value)}
    />
    if @refused is some(label) {
      <small class="danger" role="alert">
        "“{label}” isn't a thickness from 0.1 to 99.9 mm, in tenths."
      </small>
    }
  </div>
}

fn options_for(thicknesses: [Thickness]) -> List<Option> {
  thicknesses.map(it => Option { value: mm.plain(it), label: mm.plain(it) })
}

fn thickness_of(option: Option) -> Thickness? { mm.parse(option.value.trim_suffix("mm").trim()) }
