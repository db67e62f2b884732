{
 "marks": [],
 "requests": [
  {
   "name": "K",
   "known_paths": [
    "kunden/17"
   ],
   "items": [
    {
     "path": "kunden/17/vertrag.pdf",
     "contents": {
      "size": 6,
      "digest": "4a3cdfae6f291c8f544daea5b72905cf9e74c1ed427d831ad0d7ca00c73c794d"
     },
     "clue": "known_path",
     "decision": "undecided",
     "whereabouts": {
      "files": [
       {
        "id": {
         "device": 1,
         "inode": 12,
         "size": 6,
         "modified_seconds": 1799342890,
         "modified_nanos": 496624736
        },
        "areas": [
         "/here/b"
        ],
        "names_outside": 0,
        "is_in_sight": true
       }
      ],
      "presence": {
       "snapshots": 1,
       "first": "/here/b/2026-01-04",
       "last": "/here/b/2026-01-04"
      }
     }
    },
    {
     "path": "inbox/scan.pdf",
     "contents": {
      "size": 6,
      "digest": "4a3cdfae6f291c8f544daea5b72905cf9e74c1ed427d831ad0d7ca00c73c794d"
     },
     "clue": {
      "same_contents": 0
     },
     "decision": "undecided",
     "whereabouts": {
      "files": [
       {
        "id": {
         "device": 1,
         "inode": 11,
         "size": 6,
         "modified_seconds": 1799342890,
         "modified_nanos": 492624736
        },
        "areas": [
         "/here/b"
        ],
        "names_outside": 0,
        "is_in_sight": true
       }
      ],
      "presence": {
       "snapshots": 1,
       "first": "/here/b/2026-01-02",
       "last": "/here/b/2026-01-02"
      }
     }
    },
    {
     "path": "mail/anhang.pdf",
     "contents": {
      "size": 6,
      "digest": "4a3cdfae6f291c8f544daea5b72905cf9e74c1ed427d831ad0d7ca00c73c794d"
     },
     "clue": {
      "same_contents": 0
     },
     "decision": "erase",
     "whereabouts": {
      "files": [
       {
        "id": {
         "device": 1,
         "inode": 11,
         "size": 6,
         "modified_seconds": 1799342890,
         "modified_nanos": 492624736
        },
        "areas": [
         "/here/b"
        ],
        "names_outside": 0,
        "is_in_sight": true
       }
      ]
     },
     "erased_at": "2027-01-07T17:28:10.522739Z"
    }
   ],
   "is_standing": true,
   "last_search": {
    "at": "2027-01-07T17:28:10.521790Z",
    "areas": [
     "/here/b, with 4 snapshots from 2026-01-01 to 2026-01-04"
    ],
    "gaps": []
   }
  }
 ]
}
