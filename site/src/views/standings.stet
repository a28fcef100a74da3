// One bar for all of a learner's routes, colored by how each stands.
import ../rules/memory { Standing }
import ../rules/progress { Progress }

pub view Standings(progress: Progress) {
  <section class="standings" aria-label="Progress">
    <StandingsBar progress={progress}/>
    <ul>
      for standing in Standing.all {
        <li class="tone-{standing.name}"><b>{progress.count(standing)}</b>" {standing.label}"</li>
      }
    </ul>
  </section>
}

pub view StandingsBar(progress: Progress) {
  <div
    class="bar"
    role="img"
    aria-label="{progress.count(:settled)} of {progress.entries.size} settled"
  >
    for standing in Standing.all if progress.count(standing) > 0 {
      <span class="tone-{standing.name}" style.flex-grow={progress.count(standing)}></span>
    }
  </div>
}
