{
 "marks": [
  {
   "pattern": "k/a",
   "reason": "AO"
  }
 ],
 "requests": [
  {
   "name": "K",
   "known_paths": [
    "k"
   ],
   "items": [
    {
     "path": "k/a",
     "contents": {
      "size": 3,
      "digest": "7692c3ad3540bb803c020b3aee66cd8887123234ea0c6e7143c0add73ff431ed"
     },
     "clue": "known_path",
     "decision": "erase",
     "whereabouts": {
      "files": [
       {
        "id": {
         "device": 1,
         "inode": 9978001,
         "size": 3,
         "modified_seconds": 1799360141,
         "modified_nanos": 609092602
        },
        "areas": [
         "/here/b"
        ],
        "trees": [],
        "names_outside": 0,
        "is_in_sight": true
       }
      ],
      "lost": [],
      "presence": {
       "snapshots": 1,
       "first": "/here/b/day1",
       "last": "/here/b/day1"
      }
     },
     "retention": "AO",
     "was_found_since": true
    },
    {
     "path": "k/b",
     "contents": {
      "size": 3,
      "digest": "3fc4ccfe745870e2c0d99f71f30ff0656c8dedd41cc1d7d3d376b0dbe685e2f3"
     },
     "clue": "known_path",
     "decision": "erase",
     "whereabouts": {
      "files": [
       {
        "id": {
         "device": 1,
         "inode": 9978017,
         "size": 3,
         "modified_seconds": 1799360141,
         "modified_nanos": 609092602
        },
        "areas": [
         "/here/b"
        ],
        "trees": [],
        "names_outside": 0,
        "is_in_sight": true
       }
      ],
      "lost": [],
      "presence": {
       "snapshots": 1,
       "first": "/here/b/day1",
       "last": "/here/b/day1"
      }
     },
     "retention": "HGB until 2020-12-31",
     "was_found_since": true
    }
   ],
   "ties": [],
   "has_ties": true,
   "moves": [],
   "is_standing": false,
   "last_search": {
    "at": "2027-01-07T22:15:41.686682Z",
    "areas": [
     "/here/b, with the snapshot day1"
    ],
    "gaps": []
   },
   "unread": []
  }
 ],
 "memory": {
  "moves": [],
  "edits": [],
  "bystanders": [],
  "suspects": [],
  "partings": []
 }
}
