// Whether a batch sits a test that's for these batches, where none stands for all of them.
pub fn sits(batch_id: Str, batch_ids: List<Text>?) -> Bool {
  claim result == (batch_ids is none or (batch_ids is some(ids) and ids.has(batch_id)))

  batch_ids?.has(batch_id) else true
}
