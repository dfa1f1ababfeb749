// The folder that a journey's files are kept in.
import io
import ./app { Audience }
import ./journey { Journey }
import ./master/export as master_export
import ./players/export as players_export

pub table diary_name(audience: Audience) -> Str {
  :master  => "master-diary.md"
  :players => "players-diary.md"
}

pub fn export_diary(folder: Path, journey: Journey, audience: Audience) {
  text = match audience {
    :master => master_export.markdown(journey)
    :players => players_export.markdown(journey.knowledge, journey.diary)
  }

  io.save("{folder}/{diary_name(audience)}", text)
}
