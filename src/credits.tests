// The tests' photographers at their matches, with the ids that scene.add_coop gives them.
import ./division { Credit }

pub const ann_at_derby = Credit { match_id: 1, photographer_id: 3 }
pub const bob_at_derby = Credit { match_id: 1, photographer_id: 4 }
pub const ann_at_final = Credit { match_id: 2, photographer_id: 3 }
pub const bob_at_final = Credit { match_id: 2, photographer_id: 4 }
