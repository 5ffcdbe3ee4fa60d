// What each command prints when it succeeds.
import ./history { History, State, Step, Trip }
import ./notation
import ./pager { Commit }
import ./store { Filed, Object }

// What a command has to say, once it has let go of the store.
pub type Outcome =
  | created
  | changed(summary: Text, Commit)
  | traveled(Trip, Commit)
  | forgot(Commit)
  | shown(Filed)
  | found(List<Object>)
  | hit(List<store.Hit>)
  | recalled(History)
  | checked(store.Census)

pub fn print_outcome(outcome: Outcome) {
  match outcome {
    :created => {}
    :changed(summary, commit) => print_change(summary, commit)
    :traveled(trip, commit) => print_trip(trip, commit)
    :forgot(commit) => warn_of_delay(commit)
    :shown(filed) => print_filed(filed)
    :found(objects) => print_objects(objects)
    :hit(hits) => print_hits(hits)
    :recalled(history) => print_history(history)
    :checked(census) => print_census(census)
  }
}

fn print_change(summary: Str, commit: Commit) {
  Console.print("{summary}, changed {commit.page_count.with_noun("page", "pages")}")
  warn_of_delay(commit)
}

fn warn_of_delay(commit: Commit) {
  if commit.delay is some(cause) {
    Log.line("scenery: the change is safe in the journal, but isn't in the page file yet: {cause}")
  }
}

fn print_objects(objects: [Object]) {
  for object in objects { Console.print(notation.object_text(object)) }
}

fn print_hits(hits: [store.Hit]) {
  for hit in hits {
    Console.print("{notation.object_text(hit.object)} {notation.metres(hit.distance)}")
  }
}

fn print_filed(filed: Filed) {
  Console.print(notation.object_text(filed.object))
  Console.print("cube side: {notation.metres(filed.cube.side())}")
  Console.print("loose bounds: {notation.bounds_text(filed.cube.loose_bounds())}")
}

fn step_text(step: Step) -> Text { "{step.number} {step.action.name} {step.count}" }

fn print_trip(trip: Trip, commit: Commit) {
  for step in trip.steps {
    Console.print("{trip.direction.past_tense} {step_text(step)}")
  }

  warn_of_delay(commit)
}

fn print_history(history: History) {
  for at, step in history.steps {
    state: State = if at < history.done_count { :done } else { :undone }
    Console.print("{step_text(step)} {state.name}")
  }
}

fn print_census(census: store.Census) {
  Console.print("objects: {census.objects}")
  Console.print("occupied cubes: {census.cubes}")
  Console.print("pages: {census.pages} ({census.free_pages} free)")
  if census.root is some(root) { Console.print("root side: {notation.metres(root.side())}") }
}
