// The state of the interface, and what the game master can do to it.
import ./campaign/campaign { Campaign }
import ./common/board { Zoom }
import ./common/hex { Direction, Hex }

pub data App { campaign: Campaign, party: Hex, zoom: Zoom = :near }

pub fn App.new(campaign: Campaign) -> App { App { campaign, party: campaign.start } }

pub fn App.march(edit self, direction: Direction) { @party = @party.neighbor(direction) }

pub fn App.switch_zoom(edit self) {
  @zoom = if @zoom is :near { :far } else { :near }
}
