// The fixed facts about a suite of laboratories.
import json { Json }

pub data Suite is Json { exhaust_capacity_lps: u16 }
