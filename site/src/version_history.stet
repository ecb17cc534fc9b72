// A trainee's versions, as they and the manager see them.
import locale
import widgets/relative_time { RelativeTime }
import widgets/tabs
import ../../share/progress { Version }
import ./result_panel { Mistake, OutcomeBadge, reveal_heading }
import ./rule_list { RuleList }

// `round` is the exercise's. `more` draws whatever else the caller has for the version that's open.
pub view VersionHistory(heading: Str, versions: [Version], round: Int, more: view(Version)) {
  var chosen: Int? = none
  live number = @chosen else versions.size
  live numbers = List.filled_by(versions.size, at => versions.size - at)

  <section class="stack history">
    <h2>{heading}</h2>
    <div class="history-panes">
      <tabs.Tabs
        id="versions"
        aria-label="Versions"
        is_vertical={true}
        items={@numbers}
        selected={@number}
        on.select={@chosen = value}
      >
        view label(listed) {
          version = versions.get(listed - 1) else return
          <span class="stacked">
            <span>"Version {listed}"</span>
            if round > 1 { <small class="muted">"Round {version.round}"</small> }
          </span>
          <OutcomeBadge version={version}/>
        }
      </tabs.Tabs>
      <tabs.Panel id="versions">
        if 1 <= @number <= versions.size {
          <VersionDetail key={@number} so_far={versions[..@number]} has_rounds={round > 1}/>
          more(versions[@number - 1])
        }
      </tabs.Panel>
    </div>
  </section>
}

// Shows the last of the versions `so_far`. The first is compared with itself, so nothing is marked.
view VersionDetail(so_far: [Version], has_rounds: Bool) {
  version = so_far.last() else return

  <div class="version-detail">
    <div class="stack">
      <hgroup>
        <h3>
          "Version {so_far.size}"
          if has_rounds { ", in round {version.round}" }
        </h3>
        <p>
          "Ran "
          <TimeAgo at={version.run_at}/>
          " · {locale.date_time(version.run_at)}"
        </p>
      </hgroup>
      <RuleList rules={version.rules} earlier={so_far[max(so_far.size - 2, 0)].rules}/>
    </div>
    if version.revealed is some(load) {
      <div class="ticket">
        <Mistake load={load} rules={version.rules} heading={reveal_heading(so_far)}/>
      </div>
    }
  </div>
}

// For its first minute, RelativeTime would say "now".
view TimeAgo(at: Moment) {
  var is_fresh = Clock.now() < at + 1m

  task age {
    while Clock.now() < at + 1m { await sleep(1s) }
    @is_fresh = false
  }

  if @is_fresh {
    <time datetime="{at}" title={locale.date_time(at)}>"just now"</time>
  } else {
    <RelativeTime at={at} is_past={true}/>
  }
}
