// How near the book is to opening, for an officer.
import server/backend { User }
import ./access
import ../share/gaps { Gaps }
import ./readiness
import ./review
import ./roster { Shipmate }
import ./state { State }

// `approved` and `waiting` count the notes about them. `written` counts those that they've sent,
// unless they were sent back.
pub data PageProgress {
  trainee: Shipmate,
  gaps: Gaps,
  approved: Size,
  waiting: Size,
  written: Size,
}

// Something about the crew that no amount of writing would get past.
pub type Obstacle = too_few_trainees | only_one_watch | alone_in_watch(Shipmate)

pub data Progress { is_ready: Bool, pages: List<PageProgress>, obstacles: List<Obstacle> }

export query of_book(user: User, db: State, voyage_id: Text) -> Progress {
  officer = access.officer(db, user, voyage_id)
  crew = roster.aboard(db, voyage_id)
  (approved, waiting) =
    (review.keys_in(db, officer, :approved), review.keys_in(db, officer, :waiting))
  pages = crew.map(trainee => PageProgress {
    trainee,
    gaps: readiness.gaps_in_page(db, voyage_id, trainee.id),
    approved: approved.count(key => key.1 == trainee.id),
    waiting: waiting.count(key => key.1 == trainee.id),
    written: approved.count(key => key.2 == trainee.id) + waiting.count(key => key.2 == trainee.id),
  })

  Progress { is_ready: readiness.is_ready(db, voyage_id), pages, obstacles: obstacles(crew) }
}

fn obstacles(crew: [Shipmate]) -> List<Obstacle> {
  if crew.size < 4 { return [:too_few_trainees] }
  if crew.all(it => it.watch_id == crew[0].watch_id) { return [:only_one_watch] }

  alone = crew.filter(trainee => crew.count(it => it.watch_id == trainee.watch_id) == 1)
  alone.map(trainee => :alone_in_watch(trainee))
}
