// The foot of the sheet, where the typing shows.
import ../cabinet
import ../rules/form { Field }
import ../rules/hints { notice_text }
import ../rules/prompts { Caption, prompt_for }
import ../station

pub view EntryStrip() {
  live prompt = prompt_for(station.desk, cabinet.book)

  form = station.desk.form

  <section class="entry">
    <div
      id="entry"
      class="boxes"
      role="group"
      aria-label={@prompt.title}
      aria-activedescendant="box-{form.at}"
      tabindex="0"
      autofocus
    >
      <h2>{@prompt.title}</h2>
      for at, caption in @prompt.captions key at {
        field = form.fields.get(at) else continue
        <EntryBox at={at} caption={caption} field={field} has_cursor={at == form.at}/>
      }
    </div>
    <div class="message" role="status">
      if station.desk.notice is some(notice) {
        <p class="notice tone-{notice.tone.name}">
          if notice.tone is :refused { <b>"Refused. "</b> }
          {notice_text(notice, station.desk, cabinet.book)}
        </p>
      } else {
        <p>{@prompt.help}</p>
      }
    </div>
  </section>
}

view EntryBox(at: Int, caption: Caption, field: Field, has_cursor: Bool) {
  <div
    class="box"
    class.has-cursor={has_cursor}
    class.wrong={caption.is_wrong}
    role="presentation"
    on.click={station.go_to_box(at)}
  >
    <span class="printed">{caption.label}</span>
    <span class="echo">{caption.echo}</span>
    <div id="box-{at}" class="carbon" role="textbox" aria-label={caption.label}>
      <span class.prefilled={field.is_prefilled}>{field.text}</span>
    </div>
  </div>
}
