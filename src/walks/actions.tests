// What can happen in a walk.

pub type Who = Int where 0 <= it <= 3
pub type Days = Int where 0 <= it <= 12
pub type Rice = Int where 0 <= it <= 150_000
pub type Error = Int where -40_000 <= it <= 40_000
pub type Count = Int where 0 <= it <= 130
pub type Counts = (Count, Count, Count)
pub type Km = Int where 1 <= it <= 12
pub type Kg = Int where 1 <= it <= 100
pub type Step = send | receive | decline | recall
pub type Mark = open | closed | usual
pub type Reserve = Int where 0 <= it <= 20
pub type Sack = Int where 1_000 <= it <= 100_000

// Counts back from the newest of some records, and goes around if there aren't that many.
pub type Pick = Int where 0 <= it <= 5

// An entry is for that many days ago, and the district's changes are for that many days ahead.
pub type Action =
  | cook(Who, Days, Rice)
  | lose(Who, Days, Rice)
  | serve(Who, Days, Counts)
  | set_portions(Days, Counts)
  | set_roll(Who, Counts)
  | mark(Who?, Days, Days, Mark)
  | find_rice(Who, Rice)
  | take_back(Who, Pick)
  | top_up(Who, Days, Rice)
  | cover(Who, Days, Days)
  | move(Who, Pick, Days)
  | cancel(Who, Pick)
  | deliver(Who, Pick, Error)
  | make_run(List<Who>?, Days, Days, Reserve, Sack)
  | resize_run(Pick)
  | move_run(Pick, Days)
  | cancel_run(Pick)
  | propose(Km)
  | propose_at_least(Km, Kg)
  | answer(Pick, Step)
  | send_and_recall(Pick)
  | deliver_and_take_back(Who, Pick, Rice)
  | pass(Days)
