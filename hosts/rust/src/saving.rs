//! Saves an engagement in a folder, and resumes it from there. The scheduler, the inputs and the
//! findings go in one file, so that they're always from the same moment.
use crate::contracts::{check_names, Contract};
use crate::folder::Folder;
use crate::{Engagement, Result, Target};
use std::collections::HashMap;
use std::path::Path;
use stet_fuzzsched::{InputId, Scheduler, TargetId};

pub(crate) struct Saving {
    folder: Folder,
    allowance: i64,
    /// While this is false, the folder may not cover the allowance that the scheduler would grant.
    is_stored: bool,
}

impl Engagement {
    /// Carries on from the folder's save, or calls `start` if that's missing, or is a link to a
    /// missing file. From then on, it saves there whenever `allowance` trials have been granted.
    /// `contracts` are matched by name, so a name that's repeated, there or in the save, is
    /// refused.
    pub fn in_folder(
        path: &Path,
        allowance: i64,
        contracts: &[Contract],
        start: impl FnOnce() -> Result<Self>,
    ) -> Result<Self> {
        if allowance < 1 {
            return Err("the allowance has to be at least 1, or nothing would ever be run".into());
        }
        check_names(contracts.iter().copied())?;

        let folder = Folder::open(path)?;
        let mut engagement = match folder.load()? {
            Some(file) => Self::resume(&mut Reader(&file), contracts)?,
            None => start()?,
        };
        engagement.saving = Some(Saving { folder, allowance, is_stored: false });
        Ok(engagement)
    }

    /// Says whether a save has to be stored before the scheduler is asked for more work.
    pub(crate) fn must_save(&self) -> bool {
        self.saving.as_ref().is_some_and(|saving| !saving.is_stored)
    }

    /// Saves with a fresh allowance. Without a folder, it does nothing.
    pub(crate) fn save(&mut self) -> Result<()> {
        self.save_with(|saving| saving.allowance)
    }

    /// Saves with no allowance, so that stopping now costs no trials.
    pub(crate) fn save_for_stop(&mut self) -> Result<()> {
        self.save_with(|_| 0)
    }

    fn save_with(&mut self, allowance: fn(&Saving) -> i64) -> Result<()> {
        let Some(saving) = &mut self.saving else { return Ok(()) };
        saving.is_stored = false;

        let mut file = Writer(Vec::new());
        file.bytes(&self.scheduler.save(allowance(saving))?);
        file.number(self.targets.len() as i64);
        for (id, target) in &self.targets {
            file.number(id.0);
            target.write(&mut file);
        }

        saving.folder.store(&file.0)?;
        saving.is_stored = true;
        Ok(())
    }

    fn resume(file: &mut Reader, contracts: &[Contract]) -> Result<Self> {
        let mut scheduler = Scheduler::resume(file.bytes()?, None)?;

        // Their workers are gone, and may have run every trial, so none can be run again.
        for grant in scheduler.open_grants()? {
            scheduler.settle(grant.id, grant.trials)?;
        }

        let mut targets = HashMap::new();
        for _ in 0..file.number()? {
            targets.insert(TargetId(file.number()?), Target::read(file, contracts)?);
        }
        check_names(targets.values().map(|each| each.contract))?;
        Ok(Self { scheduler, targets, saving: None })
    }
}

impl Target {
    fn write(&self, file: &mut Writer) {
        file.bytes(self.contract.name.as_bytes());
        file.number(self.trials_run);
        file.number(self.finding.is_some().into());
        if let Some(finding) = &self.finding {
            file.bytes(finding);
        }

        file.number(self.saved.len() as i64);
        for (id, input) in &self.saved {
            file.number(id.0);
            file.bytes(input);
        }
    }

    fn read(file: &mut Reader, contracts: &[Contract]) -> Result<Self> {
        let name = file.bytes()?;
        let Some(&contract) = contracts.iter().find(|each| each.name.as_bytes() == name) else {
            return Err(format!("the save has an unknown contract, {}", name.escape_ascii()).into());
        };
        let trials_run = file.number()?;
        let finding = if file.number()? == 0 { None } else { Some(file.bytes()?.to_vec()) };

        let mut saved = HashMap::new();
        for _ in 0..file.number()? {
            saved.insert(InputId(file.number()?), file.bytes()?.to_vec());
        }
        Ok(Self { contract, saved, trials_run, finding })
    }
}

struct Writer(Vec<u8>);

impl Writer {
    fn number(&mut self, number: i64) {
        self.0.extend(number.to_le_bytes());
    }

    fn bytes(&mut self, bytes: &[u8]) {
        self.number(bytes.len() as i64);
        self.0.extend(bytes);
    }
}

struct Reader<'a>(&'a [u8]);

impl<'a> Reader<'a> {
    fn number(&mut self) -> Result<i64> {
        Ok(i64::from_le_bytes(self.take(8)?.try_into()?))
    }

    fn bytes(&mut self) -> Result<&'a [u8]> {
        let size = self.number()?.try_into()?;
        self.take(size)
    }

    fn take(&mut self, size: usize) -> Result<&'a [u8]> {
        Ok(self.0.split_off(..size).ok_or("the folder's save is damaged")?)
    }
}
