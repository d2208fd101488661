// The share that an assembly has to reach, which only an analyst sets.
import calls { Edit }
import server/backend { Tx }
import ./access
import ./state { Decided, State, Target }

export mutation set(edit db: State, edit tx: Tx, id: Text, change: Edit<Target?>) -> Target? {
  access.check_analyst(tx.role)
  if not db.assemblies.has(id) { fail calls.not_found("That assembly has been deleted.") }
  target =
    change.over(db.targets.get(id)?.value) else fail calls.invalid("Choose a region and a target.")
  if not db.regions.has(target.region_id) { fail calls.invalid("That region has been deleted.") }
  db.targets.put(id, Decided { value: target, analyst_id: tx.user_id })
  target
}
