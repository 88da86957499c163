// A picture of the number pad that says what each key does now. It can be tapped too.
import ../cabinet
import ../rules/commands { command_for }
import ../rules/hints { needs_two_presses }
import ../rules/keys { Key }
import ../rules/materials { Material }
import ../station

pub view Keypad() {
  <div class="keypad" role="group" aria-label="Number pad">
    <PadKey pressed={:cancel} place="cancel" face="Esc" legend="Clear"/>
    <PadKey pressed={:menu} place="menu" face="/" legend="Menu"/>
    <PadKey pressed={:correct} place="correct" face="*" legend="Correct"/>
    <PadKey pressed={:erase} place="erase" face="−" legend="Erase"/>
    <PadKey pressed={:park} place="park" face="+" legend="Park, next truck"/>
    <PadKey
      pressed={:enter}
      place="enter"
      face="Enter"
      legend={if station.desk.form.is_at_end() { "OK" } else { "Next box" }}
    />
    <PadKey pressed={:character('.')} place="point" face="." legend=""/>
    for material in Material.all { <DigitKey material={material}/> }
  </div>
}

view DigitKey(material: Material) {
  live is_material_key =
    not station.desk.is_menu_open and station.desk.mode is :weighing | :correcting_line(_)
  live command = if station.desk.is_menu_open {
    command_for(material.digit, cabinet.book)
  } else {
    none
  }

  <PadKey
    pressed={:character(material.digit)}
    place="digit-{Int(material)}"
    face="{material.digit}"
    legend={
      if @is_material_key { material.label } else { @command?.label_for(station.ticket) else "" }
    }
    class.clean={@is_material_key and not material.is_contaminant}
    class.dirty={@is_material_key and material.is_contaminant}
    class.offered={@command is not none}
  />
}

// These stay out of the tab order, since each is only a picture of a key that she already has.
view PadKey(pressed: Key, place: HtmlName, face: Str, legend: Str, ...button) {
  <button
    type="button"
    class="plain pad-key"
    tabindex="-1"
    style.grid-area="{place}"
    on.click={station.press(pressed)}
    ...
  >
    <b>{face}</b>" "<span>{legend}</span>
    if needs_two_presses(pressed, station.desk) { " " <small>"twice"</small> }
    if station.last_key == pressed { <i key={station.key_count}></i> }
  </button>
}
