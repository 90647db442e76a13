// The first screen, which lists the talks that concern this person.
import icons { Icon }
import ../../share/quotas { max_waiting_talks }
import ../../share/report { min_reports }
import ../../src/talks { Talk }
import ./absence { ClearAwayButton }
import ./layout { Shell }
import ./talk_parts { RehearsalNumber, byline }

view HomeScreen() at "/" in Shell {
  live overview = await Server.talks.overview()

  <title>"Talks"</title>
  <header>
    <h1>"Talks"</h1>
    <a class="button primary" href="/new"><Icon name={icons.plus}/>"New talk"</a>
  </header>
  <section id="to-report-on">
    <h2>"Were you there?"</h2>
    <TalkCards talks={@overview.to_report_on}>"No talk is waiting for your report."</TalkCards>
    if @overview.to_report_on.size == max_waiting_talks {
      <p class="muted">
        "Only the latest talks are listed. For another, ask its speaker for the link."
      </p>
    }
  </section>
  <section id="mine">
    <h2>"Your talks"</h2>
    <TalkCards talks={@overview.mine}>
      "Giving a practice talk? List its sections, and find out where people lose the thread. "
      <a href="/example">"See an example"</a>
    </TalkCards>
  </section>
  if not @overview.reported_on.is_empty() {
    <section id="reported-on">
      <h2>"You've reported on"</h2>
      <TalkCards talks={@overview.reported_on}/>
    </section>
  }
}

// `children` is what to say if there are no talks.
view TalkCards(talks: [Talk], children: view()) {
  if talks.is_empty() {
    <div class="empty"><p>children()</p></div>
  } else {
    <ul class="talk-cards">
      for talk in talks { <TalkCard talk={talk}/> }
    </ul>
  }
}

view TalkCard(talk: Talk) {
  <li class="card">
    <h3 id="title-{talk.id}"><a href="/talks/{talk.id}">{talk.outline.title}</a></h3>
    <RehearsalNumber place={talk.place}/>
    <p class="muted">{byline(talk)}</p>
    <div class="strip" aria-hidden="true">
      for position, section in talk.outline.sections key position {
        <span style.flex-grow="{section.minutes}"></span>
      }
    </div>
    <div class="row">
      <Status talk={talk}/>
      if talk.my_part is :listener(report) {
        <ClearAwayButton
          talk={talk}
          report={report}
          class="small"
          aria-describedby="title-{talk.id}"
        />
      }
    </div>
  </li>
}

view Status(talk: Talk) {
  match (talk.my_part, talk.stage) {
    (:speaker(_), :draft) => <span class="status">"Draft"</span>
    (:speaker(count), :open) => <span class="status warning">
      "Open, with {count.with_noun("report", "reports")}"
    </span>
    (:listener(none), :open) => <span class="status warning">"Say where you got lost"</span>
    (:listener(_), :open) => <span class="status success">"Sent, and you can still change it"</span>
    (:speaker(count), :closed) if count >= min_reports => {
      <span class="status success">"Curves from {count} reports"</span>
    }
    (:speaker(_), :closed) => <span class="status">"Closed, with too few reports"</span>
    else => <span class="status">"Closed"</span>
  }
}
