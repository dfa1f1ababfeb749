// Campaigns for tests to share.
import ./campaign/campaign { Campaign }

const sample_map_bytes: [u8] = embed "../sample/map.txt"
const sample_tables_bytes: [u8] = embed "../sample/tables.txt"

pub fn sample_map() -> Text { sample_map_bytes.utf8_lossy() }

pub fn sample_tables() -> Text { sample_tables_bytes.utf8_lossy() }

pub fn sample() -> Campaign { campaign.parse(sample_map(), sample_tables()) }
