// The last few of some visits, with the latest first.
import widgets/relative_time { RelativeTime }
import ../notebook
import ../rules/visits { VisitId }
import ../words
import ./badges { EffectBadge }
import ./mark_art { GlimpseTag }

// `buttons` is drawn at the end of each row.
pub view VisitList(ids: [VisitId], most: Size, buttons: view(VisitId)) {
  <ul class="visits">
    for id in ids[max(0, ids.size - most)..].reversed() {
      visit = notebook.lab.visits[id]
      <li>
        <GlimpseTag glimpse={visit.sighting.glimpse}/>
        <div>
          {words.visitor(visit)} <small class="muted">
            "{words.deed(visit)} · " <RelativeTime at={visit.at} is_past={true}/>
          </small>
        </div>
        buttons(id)
        <EffectBadge effect={visit.effect()}/>
      </li>
    }
  </ul>
}
