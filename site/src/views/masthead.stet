// The top of a sheet. `children` goes at its right.
import icons { Icon }
import locale
import ../rules/amounts { kilos, percent }
import ../rules/ticket { Ticket }

pub view Masthead(title: Str, copy_name: Str, children: view()) {
  <header class="masthead">
    <Icon name={icons.recycle}/>
    <h1>{title}</h1>
    <span class="printed copy-name">{copy_name}</span>
    <span class="serial">children()</span>
  </header>
}

pub view Particulars(ticket: Ticket) {
  headings = ticket.struck_headings + [ticket.heading]

  <dl class="particulars">
    <Particular label="Route" versions={headings.map(it => "{it.route}")}/>
    <Particular label="Truck" versions={headings.map(it => "{it.truck}")}/>
    <Particular label="Sample kg" versions={headings.map(it => kilos(it.sample))}/>
    <Particular
      label="Allowance {percent(ticket.allowance)}%"
      versions={["{kilos(ticket.allowed())} kg"]}
    />
    if ticket.over() > 0 {
      <Particular label="Over" versions={["{kilos(ticket.over())} kg"]}/>
    }
    <Particular label="Opened" versions={[locale.date_time(ticket.opened)]}/>
    if ticket.is_example { <Particular label="Note" versions={["Example"]}/> }
  </dl>
}

// Shows the last version, after each earlier one that a correction changed.
view Particular(label: Str, versions: [Text]) {
  <div>
    <dt class="printed">{label}</dt>
    <dd class="carbon">
      for at, version in versions key at {
        match versions.get(at + 1) {
          none => "{version}"
          some(next) => if next != version { <del>{version}</del>" " }
        }
      }
    </dd>
  </div>
}
