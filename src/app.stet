// The round that's being played, and where the player is looking.
import ./bark_page { BarkPage }
import ./ends_page { EndsPage }
import ./game { Game }
import ./yard { LogNumber }

pub table Page | key: Char | title: Str {
  bark         | 'b'       | "bark"
  ends         | 'e'       | "ends"
}

pub data App {
  game: Game,
  page: Page = :bark,
  bark: BarkPage = BarkPage {},
  ends: EndsPage = EndsPage {},
}

pub fn App.new(number: LogNumber) -> App { App { game: Game(number) } }

pub fn App.pages(self) -> List<Page> { [:bark, :ends] }

pub fn App.turn_page(edit self) {
  pages = @pages()
  at = pages.find(@page) else panic("the open page isn't one of the pages")
  @page = pages[(at + 1) % pages.size]
}
