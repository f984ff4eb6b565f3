// The round that's being played, and where the player is looking.
import ./bark_page { BarkPage }
import ./boards_page { BoardsPage }
import ./clues { Place }
import ./ends_page { EndsPage }
import ./game { Game, Sawn }
import ./growth_page { GrowthPage }
import ./saw_page { SawPage }
import ./yard { LogNumber }

pub table Page | key: Char | title: Str {
  bark         | 'b'       | "bark"
  ends         | 'e'       | "ends"
  saw          | 's'       | "saw"
  boards       | 'o'       | "boards"
  growth       | 'g'       | "growth"
}

pub data App {
  game: Game,
  page: Page = :bark,
  is_help_open: Bool = false,
  remark: Text? = none,  // This takes the place of the page's note until the next key.
  bark: BarkPage = BarkPage {},
  ends: EndsPage = EndsPage {},
  saw: SawPage = SawPage {},
  boards: BoardsPage = BoardsPage {},
  growth: GrowthPage = GrowthPage {},
}

pub fn App.new(number: LogNumber) -> App { App { game: Game(number) } }

pub fn App.pages(self) -> List<Page> {
  if @game.sawn is none { [:bark, :ends, :saw] } else { copy Page.all }
}

// Only the bark and the ends have one.
pub fn App.pointer(self) -> Place? {
  match @page {
    :bark => Place.bark(@bark.spot)
    :ends => @ends.place()
    :saw | :boards | :growth => none
  }
}

pub fn App.visit_clue(edit self, at: Size) { @point_at(@game.outside.clues[at].middle) }

pub fn App.undo(edit self) {
  if @game.undo() is some(place) { @point_at(place) } else { @remark = "Nothing to undo." }
}

fn App.point_at(edit self, place: Place) {
  match place {
    :bark(spot) => {
      @page = :bark
      @bark.spot = spot
    }
    :end(end, point) => {
      @page = :ends
      @ends.point_at(end, point)
    }
  }
}

// Settles the saw's question. This is the only place where the log is sawn.
pub fn App.cut_if_confirmed(edit self, is_yes: Bool) {
  claim @saw.question is none
  claim if is_yes and old @game.sawn is none and old @saw.question is some(angle) {
    @game.sawn?.angle == angle
  } else {
    identical(@game.sawn, old @game.sawn)
  }

  if @saw.question.take() is some(angle) and is_yes {
    @game.cut(angle)
    @page = :boards
  }
}

pub fn App.next_log(edit self) { self = App(@game.number +% 1) }

pub fn App.sawn(self) -> read Sawn { @game.sawn else panic("this page opened before the cut") }

pub fn App.turn_page(edit self) {
  pages = @pages()
  at = pages.find(@page) else panic("the open page isn't one of the pages")
  @page = pages[(at + 1) % pages.size]
}
