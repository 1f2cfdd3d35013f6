// An employer, which any statement may be checked against.
import json { Json }
import ./rules/requirement { Requirement }

pub data Employer { key id: Int, name: Text, requirements: List<Requirement> }
pub Employer is Json
