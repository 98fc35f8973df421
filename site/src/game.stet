// Which castle is being played.
import ./rules/castles

pub live castle = castles.all[0]
pub live parts = @castle.parts()
