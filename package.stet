stet 55 sha384:26ddffcae810c9e652173bd82c143449b901fbec22662ef3d37be99e9c436ea6b13803723d2f2c6d0cbd96cded67af8a

// All that this program may access. If its code needs more, stet check says what to add.
limits src/main.stet
  may listen on ($HOST or 127.0.0.1):($PORT or 8080)
  may read $BACKUP_SENT
  may edit ($DATA or data) including $MORE_DATA

  // A saved value is only read for a caller who may see it, or by a scan of a permitted plan.
  only src/snapshot may use src/shard.Shard.get
  only src/snapshot, src/tallying may use src/snapshot.Folder.get
  only src/views, src/saving may use src/snapshot.Snapshot.read_for
  only src/results, src/tallying may use src/tallying.groups_of
  only src/results may use src/tallying.verdict_of
  only src/result_routes may use src/planner.plan, src/results.run

  // A region's folder is only changed as part of a write.
  only src/writes may use src/regions.send, src/catalog.Catalog.commit_write
  only src/regions may use src/shard.Shard.stage, src/shard.Shard.settle
  only src/main, src/regions, test/run may use files

  // No change is let off the catalog's proved rules.
  nobody may use saved_state.Tx.skip_proof
