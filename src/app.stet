// The round that's being played, and where the player is looking.
import ./bark_page { BarkPage }
import ./game { Game }
import ./yard { LogNumber }

pub data App { game: Game, bark: BarkPage = BarkPage {} }

pub fn App.new(number: LogNumber) -> App { App { game: Game(number) } }
