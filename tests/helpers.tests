import cores
import teams { Caller, Job }

pub fn serve<J: Job, R: Owned, E>(body: concurrent fn(Caller<J>) -> R fails E) -> R fails E {
  teams.serve(count => cores.each(count, teams.work<J>), body)
}
