{
 "marks": [],
 "requests": [
  {
   "name": "K",
   "known_paths": [
    "kunden/17"
   ],
   "items": [
    {
     "path": "kunden/17/a.pdf",
     "contents": {
      "size": 4,
      "digest": "3fd30542fe3f61b14bd4a4b2dc0b6fb30fa6f63ebce52dd1778aaa8c4dc02cff"
     },
     "clue": "known_path",
     "decision": "erase",
     "whereabouts": {
      "files": [
       {
        "id": {
         "device": 1,
         "inode": 900,
         "size": 4,
         "modified_seconds": 1799346846,
         "modified_nanos": 328779428
        },
        "areas": [
         "/here/b"
        ],
        "names_outside": 0,
        "is_in_sight": true
       }
      ]
     },
     "erased_at": "2027-01-07T18:34:06.343156Z"
    },
    {
     "path": "inbox/scan.pdf",
     "contents": {
      "size": 4,
      "digest": "3fd30542fe3f61b14bd4a4b2dc0b6fb30fa6f63ebce52dd1778aaa8c4dc02cff"
     },
     "clue": {
      "hard_link": 0
     },
     "decision": "undecided",
     "whereabouts": {
      "files": [
       {
        "id": {
         "device": 1,
         "inode": 900,
         "size": 4,
         "modified_seconds": 1799346846,
         "modified_nanos": 328779428
        },
        "areas": [
         "/here/b"
        ],
        "names_outside": 0,
        "is_in_sight": true
       }
      ],
      "presence": {
       "snapshots": 1,
       "first": "/here/b/daily.1",
       "last": "/here/b/daily.1"
      }
     }
    },
    {
     "path": "inbox/scan.pdf",
     "contents": {
      "size": 8,
      "digest": "8aca4f36774f82a67c507cb9c96679482e2cc767f2d38502269557a566b092fb"
     },
     "clue": {
      "same_name": 1
     },
     "decision": "undecided",
     "whereabouts": {
      "files": [
       {
        "id": {
         "device": 1,
         "inode": 900,
         "size": 8,
         "modified_seconds": 1799346846,
         "modified_nanos": 328779428
        },
        "areas": [
         "/here/b"
        ],
        "names_outside": 0,
        "is_in_sight": true
       }
      ],
      "presence": {
       "snapshots": 1,
       "first": "/here/b/daily.0",
       "last": "/here/b/daily.0"
      }
     }
    }
   ],
   "ties": [
    {
     "kind": "hard_links",
     "items": [
      0,
      1
     ],
     "is_followed": true
    }
   ],
   "has_ties": true,
   "moves": [
    {
     "change": {
      "path": "inbox/scan.pdf",
      "snapshot": "daily.1",
      "before": {
       "size": 8,
       "digest": "8aca4f36774f82a67c507cb9c96679482e2cc767f2d38502269557a566b092fb"
      },
      "after": {
       "size": 4,
       "digest": "3fd30542fe3f61b14bd4a4b2dc0b6fb30fa6f63ebce52dd1778aaa8c4dc02cff"
      }
     },
     "other_path": "kunden/17/a.pdf"
    }
   ],
   "is_standing": true,
   "last_search": {
    "at": "2027-01-07T18:34:06.342686Z",
    "areas": [
     "/here/b, with 2 snapshots from daily.0 to daily.1"
    ],
    "gaps": []
   }
  }
 ]
}
