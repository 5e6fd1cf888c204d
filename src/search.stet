// Searches near some designs for whole-number coefficients that are cheap and still good enough.
//
// There's a walk for each design and scale. Those for one design form a crew, and share the work of
// writing their script. A crew is split when a core would otherwise be idle, which changes how soon
// the walks end and nothing else.
import parallel
import ./design { Design }
import ./excess { Ground, Shapes }
import ./response { Filter, ScaleBits }
import ./script { Script }
import ./walk { Walk }

// A crew takes about this many steps between chances to be split, which is a few milliseconds'
// work.
const steps_per_turn = 50_000

// The scales go from coarse to fine.
pub data Start { ideal: Design, scales: List<ScaleBits> }

type Crew { start: Size, walks: List<Walk>, script: Script }

type Agenda {
  cores: Int,
  steps: Size,
  waiting: List<Crew>,
  running: Int = 0,
  finished: List<(Size, Walk)> = [],  // each with the number of its start
}

// Returns each walk's proposals, in order. They're the same on any number of cores.
pub fn search(starts: [Start], error_limit: F64, steps: Size, cores: Int) -> List<Filter> {
  require cores >= 1

  if steps == 0 { return [] }
  var shapes = List<Shapes>(), crews = List<Crew>()
  for number, start in starts {
    ground = Ground(start.ideal, error_limit)
    shapes.push(Shapes(ground))
    walks = start.scales.filter_map(scale => Walk.start(ground, shapes[number], scale, steps))
    if walks.is_empty() { continue }
    crews.push(Crew { start: number, walks, script: Script(start.ideal.half.size) })
  }

  var agenda = parallel.work_through(
    Agenda { cores, steps, waiting: crews },
    at_once: cores,
    next: (edit agenda) => agenda.next_crew(),
    run: (take crew) => take_turn(crew, shapes, steps),
    finish: (edit agenda, take crew) => agenda.put_back(crew),
  )

  agenda.finished.sort_by(((number, walk)) => (number, walk.scale_bits))
  var proposals = List<Filter>()
  for (number, walk) in agenda.finished {
    if not walk.has_left_script {
      proposals.extend(walk.found)
      continue
    }

    ground = Ground(starts[number].ideal, error_limit)
    var alone =
      Walk.start(ground, shapes[number], walk.scale_bits, steps) else panic("it started before")
    alone.finish_alone(shapes[number])
    proposals.extend(alone.found)
  }

  proposals
}

fn take_turn(take crew: Crew, shapes: [Shapes], steps: Size) -> Crew {
  end = min(crew.script.end_step() + steps_per_turn, steps)
  while crew.script.end_step() < end {
    crew.script.advance(steps)
    for edit walk in crew.walks { walk.follow(shapes[crew.start], crew.script) }
  }

  crew
}

fn Agenda.next_crew(edit self) -> Crew? {
  // The coarser scales take less time, so they get the odd walk, and are split last.
  while @running + @waiting.size < @cores
      and @waiting.find_max_by(crew => (crew.walks.size, crew.walks[0].scale_bits)) is some(largest)
      and @waiting[largest].walks.size > 1 {
    edit crew = @waiting[largest]
    finer = Crew {
      start: crew.start,
      walks: crew.walks.split_off(crew.walks.size.ceil_div(2)),
      script: crew.script,
    }

    @waiting.push(finer)
  }

  crew = try @waiting.pop()
  @running += 1
  crew
}

fn Agenda.put_back(edit self, take crew: Crew) {
  @running -= 1
  if crew.script.end_step() < @steps {
    @waiting.insert(0, crew)
    return
  }

  for walk in take crew.walks { @finished.push((crew.start, walk)) }
}
