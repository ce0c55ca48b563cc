// The operator's settings for where the data goes, and how much of it an uploader may have.
import settings

pub data Storage { data_folder: Path, quota_bytes: Size }

// main provides this.
pub fn Storage.given() -> Frozen<Storage> { settings.Given<Storage>.get() }
