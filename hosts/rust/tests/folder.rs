//! Checks the folder that the sample harness saves in.
mod common;

use common::scratch;
use harness::folder::Folder;
use std::fs;

#[test]
fn what_was_stored_last_is_loaded_and_a_torn_draft_is_ignored() {
    let path = scratch("stored");
    let folder = Folder::open(&path).unwrap();
    assert_eq!(folder.load().unwrap(), None);
    folder.store(b"first").unwrap();
    folder.store(b"second").unwrap();
    fs::write(path.join("save.draft"), "half of a much longer third").unwrap();
    assert_eq!(folder.load().unwrap().unwrap(), b"second");
    folder.store(b"fourth").unwrap();
    assert_eq!(folder.load().unwrap().unwrap(), b"fourth");
}

#[test]
fn a_damaged_file_is_an_error_and_not_an_empty_folder() {
    let path = scratch("damaged");
    let folder = Folder::open(&path).unwrap();
    folder.store(b"an input").unwrap();
    let whole = fs::read(path.join("save")).unwrap();
    for at in 0..whole.len() {
        let mut changed = whole.clone();
        changed[at] ^= 1;
        for damaged in [&changed, &whole[..at]] {
            fs::write(path.join("save"), damaged).unwrap();
            assert_eq!(folder.load().unwrap_err().to_string(), "the folder's save is damaged");
        }
    }
}

#[test]
fn only_one_harness_uses_a_folder_at_a_time() {
    let path = scratch("locked");
    let first = Folder::open(&path).unwrap();
    let refusal = Folder::open(&path).err().unwrap();
    assert_eq!(refusal.to_string(), "another harness is using the folder");
    drop(first);
    assert!(Folder::open(&path).is_ok());
}
