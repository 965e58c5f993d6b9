//! Keeps one file in a folder, so that a crash leaves either its old contents or its new ones.
use crate::Result;
use std::fs::{self, File, TryLockError};
use std::io::{self, ErrorKind, Write};
use std::path::{Path, PathBuf};

const SAVE: &str = "save";
const DRAFT: &str = "save.draft";

pub struct Folder {
    path: PathBuf,
    /// Two harnesses that resumed from one save would each spend the budget.
    _lock: File,
}

impl Folder {
    /// Makes the folder if it isn't there.
    pub fn open(path: &Path) -> Result<Self> {
        fs::create_dir_all(path)?;
        let path = path.canonicalize()?;
        if let Some(parent) = path.parent() {
            File::open(parent)?.sync_all()?;
        }

        let lock = File::create(path.join("lock"))?;
        match lock.try_lock() {
            Ok(()) => Ok(Self { path, _lock: lock }),
            Err(TryLockError::WouldBlock) => Err("another harness is using the folder".into()),
            Err(TryLockError::Error(error)) => Err(error.into()),
        }
    }

    /// Returns what was stored last, or None if there's no file. A link to a missing file counts
    /// as none.
    pub fn load(&self) -> Result<Option<Vec<u8>>> {
        let file = match fs::read(self.path.join(SAVE)) {
            Err(error) if error.kind() == ErrorKind::NotFound => return Ok(None),
            other => other?,
        };
        match file.split_first_chunk() {
            Some((sum, contents)) if *sum == checksum(contents) => Ok(Some(contents.to_vec())),
            _ => Err("the folder's save is damaged".into()),
        }
    }

    /// Once this returns, the contents are on the disk.
    pub fn store(&self, contents: &[u8]) -> io::Result<()> {
        let mut draft = File::create(self.path.join(DRAFT))?;
        draft.write_all(&checksum(contents))?;
        draft.write_all(contents)?;
        draft.sync_all()?;
        fs::rename(self.path.join(DRAFT), self.path.join(SAVE))?;
        File::open(&self.path)?.sync_all()
    }
}

/// FNV-1a. The scheduler checks its own bytes, but not the inputs and findings beside them.
fn checksum(bytes: &[u8]) -> [u8; 8] {
    let mix = |hash: u64, &byte: &u8| (hash ^ u64::from(byte)).wrapping_mul(0x100_0000_01b3);
    bytes.iter().fold(0xcbf2_9ce4_8422_2325, mix).to_le_bytes()
}
