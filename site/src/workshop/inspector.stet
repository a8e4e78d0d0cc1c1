// The fields beside the picture: the street's name and weather, and the selected thing's numbers.
import icons { Icon }
import ../built/piece { Form, Piece }
import ../built/plan { Thing }
import ../town/place { Weather }
import ./bench
import ./lookout
import ./shaping { Measure }

table weather_label(weather: Weather) -> Str {
  :morning   => "Morning"
  :rain      => "Rain"
  :afternoon => "Afternoon"
  :dusk      => "Dusk"
  :snow      => "Snow"
}

pub view Inspector() {
  live draft = bench.design.draft
  live things = bench.design.things()
  live index = @things.find_where(it => it == bench.selected) else -1

  fn choose(position: Int) {
    bench.select(@things.get(position))
    if bench.selected is some(thing) { lookout.show(thing, :whole) }
  }

  <div class="inspector">
    <Words label="Name" saved={@draft.name} on.type={bench.type_name(value)}/>
    <label>
      "Weather"
      <select value={@draft.weather} on.change={bench.set_weather(value)}>
        for each in Weather.all { <option value={each.name}>{weather_label(each)}</option> }
      </select>
    </label>
    <div class="chooser">
      <select id="selected" aria-label="Selected" value={@index} on.change={choose(value)}>
        <option value="-1">"Select a piece or a sign"</option>
        for i, thing in @things key i { <option value={i}>{shaping.label(thing)}</option> }
      </select>
      <button
        aria-label="Remove"
        disabled={bench.selected is none}
        on.click={
          bench.remove_selected()
          Window.focus("selected")
        }
      >
        <Icon name={icons.trash_2}/>
      </button>
    </div>
    if bench.selected is some(thing) {
      <Fields thing={thing}/>
    } else {
      <p>
        "Add a piece or a sign, and drag it into place or give its numbers. The rightmost sign ends the street."
      </p>
    }
  </div>
}

view Fields(thing: Thing) {
  for (measure, tenths) in shaping.measures(thing) key measure {
    <Number measure={measure} tenths={tenths}/>
  }

  match thing {
    :sign(it) => <Words label="Words" saved={it.words} on.type={bench.type_words(value)}/>
    :piece(it) => if it.form is :rising | :falling | :peaked {
      <label>
        "Shape"
        <select
          class="shape"
          value={it.form}
          on.change={bench.replace_selected(:piece(Piece { ..it, form: value }))}
        >
          <option value={Form.rising.name}>"Rises"</option>
          <option value={Form.falling.name}>"Falls"</option>
          <option value={Form.peaked.name}>"Peaks"</option>
        </select>
      </label>
    }
  }
}

// Each of these two shows what's being typed, and afterward what was saved.
view Words(label: Str, saved: Str, on.type: Text) {
  var typed: Text? = none

  fn finish() {
    @typed = none
    bench.end_typing()
  }

  <label>
    {label}
    <input
      autocomplete="off"
      value={@typed else saved}
      on.input={
        @typed = value
        on.type(value)
      }
      on.change={finish()}
      on.blur={finish()}
    />
  </label>
}

// The arrow keys do the buttons' job, so Tab passes them by.
view Number(measure: Measure, tenths: Int) {
  var typed: Text? = none

  fn set(text: Str) {
    @typed = none
    wanted = shaping.parse_tenths(text)
      else return bench.refuse("Give a distance in steps of 0.1 m, such as 3.2.")
    bench.nudge(measure, Int(wanted) - tenths)
  }

  <div class="measure">
    <label for="measure-{measure.name}">"{measure.label} (m)"</label>
    <button
      tabindex="-1"
      aria-label="{measure.label}: 0.1 m less"
      on.click={bench.nudge(measure, -1)}
    >
      <Icon name={icons.minus}/>
    </button>
    <input
      id="measure-{measure.name}"
      type="number"
      step="0.1"
      inputmode="decimal"
      value={@typed else shaping.shown(tenths)}
      on.input={@typed = value}
      on.change={set(value)}
      on.blur={@typed = none}
    />
    <button
      tabindex="-1"
      aria-label="{measure.label}: 0.1 m more"
      on.click={bench.nudge(measure, 1)}
    >
      <Icon name={icons.plus}/>
    </button>
  </div>
}
