// A trainee's versions, as they and the manager see them.
import extra/diff_view
import extra/prose_diff
import widgets/relative_time { RelativeTime }
import widgets/tabs
import ../../share/gate { Rule }
import ../../share/progress { Version }
import ./lines { sentence_for, words_for }
import ./result_panel { Mistake, OutcomeBadge, reveal_heading }
import ./tags { VerdictBadge }

// `more` draws whatever else the caller has for the version that's open.
pub view VersionHistory(heading: Str, versions: [Version], more: view(Version)) {
  var chosen: Int? = none
  live number = @chosen else versions.size
  live numbers = List.filled_by(versions.size, at => versions.size - at)

  <section class="stack history">
    <h2>{heading}</h2>
    <div class="history-panes">
      <tabs.Tabs
        id="versions"
        aria-label="Versions"
        is_vertical={true}
        items={@numbers}
        selected={@number}
        on.select={@chosen = value}
      >
        view label(listed) {
          version = versions.get(listed - 1) else return
          <span>"Version {listed}"</span>
          <OutcomeBadge version={version}/>
        }
      </tabs.Tabs>
      <tabs.Panel id="versions">
        if 1 <= @number <= versions.size {
          <VersionDetail key={@number} so_far={versions[..@number]}/>
          more(versions[@number - 1])
        }
      </tabs.Panel>
    </div>
  </section>
}

// Shows the last of the versions `so_far`.
view VersionDetail(so_far: [Version]) {
  version = so_far.last() else return

  <div class="version-detail">
    <div class="stack">
      <hgroup>
        <h3>"Version {so_far.size}"</h3>
        <p>"Run " <RelativeTime at={version.run_at} is_past={true}/></p>
      </hgroup>
      <RuleList rules={version.rules}/>
      if so_far.size > 1 {
        <h4>"Changes since version {so_far.size - 1}"</h4>
        <diff_view.Prose
          class="changes"
          before={paragraphs(so_far[so_far.size - 2].rules)}
          after={paragraphs(version.rules)}
        />
      }
    </div>
    if version.revealed is some(load) {
      <div class="ticket">
        <Mistake load={load} rules={version.rules} heading={reveal_heading(so_far)}/>
      </div>
    }
  </div>
}

view RuleList(rules: [Rule]) {
  <ol class="rule-list">
    for at, rule in rules key at {
      <li>
        <span class="rule-number">{at + 1}</span>
        <span class="tags">
          for condition in rule.conditions key condition.feature {
            <span class="tag" class.absent={not condition.is_present}>{words_for(condition)}</span>
          }
          if rule.conditions.is_empty() { "Any load" }
        </span>
        <VerdictBadge verdict={rule.verdict}/>
      </li>
    }
    <li class="muted">
      <span class="tags">"If no rule matches"</span><VerdictBadge verdict={:refuse}/>
    </li>
  </ol>
}

fn paragraphs(rules: [Rule]) -> List<prose_diff.Paragraph> {
  prose_diff.from_text(rules.map(sentence_for).join("\n"))
}
