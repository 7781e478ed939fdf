// A list of entries from the history.
import icons { Icon }
import locale
import ../../share/codes { failure_code }
import ../../src/history { ShownEntry }
import ../../src/rows { EventKind }
import ./links
import ./who { Who }

// With a `review_id`, each entry links to the failure that it's about.
pub view Timeline(entries: [ShownEntry], review_id: Text? = none) {
  <ol class="timeline">
    for entry in entries {
      <li>
        <span class="mark kind-{entry.event.kind.name}"><KindIcon kind={entry.event.kind}/></span>
        <div>
          <p class="summary"><Who person={entry.author}/>" {entry.event.summary}"</p>
          if not entry.event.detail.is_blank() {
            <p class="detail typed muted">{entry.event.detail}</p>
          }
          <small class="muted">
            {locale.date_time(entry.at)}
            if review_id is some(id) and entry.event.failure is some(number) {
              " · " <a href={links.to_failure(id, number)}>"Open {failure_code(number)}"</a>
            }
          </small>
        </div>
      </li>
    }
  </ol>
}

view KindIcon(kind: EventKind) {
  match kind {
    :settings => <Icon name={icons.settings}/>
    :team => <Icon name={icons.users}/>
    :listed => <Icon name={icons.triangle_alert}/>
    :reworded | :revised => <Icon name={icons.pencil}/>
    :retired => <Icon name={icons.archive}/>
    :restored => <Icon name={icons.archive_restore}/>
    :rated => <Icon name={icons.gauge}/>
    :proposed => <Icon name={icons.shield}/>
    :handed_over => <Icon name={icons.arrow_right_left}/>
    :withdrawn => <Icon name={icons.shield_off}/>
    :passed => <Icon name={icons.shield_check}/>
    :failed => <Icon name={icons.shield_x}/>
    :accepted => <Icon name={icons.stamp}/>
    :revoked => <Icon name={icons.undo_2}/>
    :asked => <Icon name={icons.send}/>
    :declined => <Icon name={icons.circle_x}/>
    :signed => <Icon name={icons.signature}/>
  }
}
