// Gathers what's saved about an assembly into a dossier, which assessment.stet can judge.
import ./access { Opened }
import ./account
import ./assessment { Dossier, FiledPart }
import ./state { Region, State, Target }

pub data Goal { target: Target, region: Region, analyst: Text }

pub fn goal_of(db: State, opened: Opened) -> Goal? {
  target = try db.targets.get(opened.id)
  region = db.regions.get(target.value.region_id) else panic("a region that's in use isn't deleted")
  Goal {
    target: target.value,
    region: region.value,
    analyst: account.name_of(db, target.analyst_id),
  }
}

pub fn load(db: State, opened: Opened) -> Dossier {
  claim is_dossier_of(result, db, opened)

  goal = goal_of(db, opened)
  Dossier {
    parts: List.filled_by(opened.saved.parts.size, i => FiledPart {
      part: opened.saved.parts[i],
      statements: db.statements_for(opened.saved.sources[i]),
    }),
    region: goal?.region.countries else [],
    target: goal?.target.percent,
  }
}

// Whether a dossier has just what's saved: the assembly's parts, each one's statements, its target
// and that target's region.
pub spec fn is_dossier_of(dossier: Dossier, db: State, opened: Opened) -> Bool {
  opaque

  has_its_goal = if db.targets.row(opened.id) is some(target) {
    dossier.target == target.value.percent
      and dossier.region == db.regions.row(target.value.region_id)?.value.countries
  } else {
    dossier.target is none and dossier.region.is_empty()
  }

  has_its_goal
    and dossier.parts.map(filed => filed.part) == opened.saved.parts
    and every filed in dossier.parts {
      db.has_on_record(filed.part.details.source(), filed.statements)
    }
}
