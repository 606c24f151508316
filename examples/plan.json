{
  "shifts": [
    "Mon day",
    "Mon night",
    "Tue day"
  ],
  "packages": [
    {
      "name": "Oil pump A",
      "first_shift": 0,
      "last_shift": 0,
      "jobs": [
        {
          "tag": "P-120A",
          "title": "Replace mechanical seal"
        },
        {
          "tag": "F-120A",
          "title": "Clean strainer"
        }
      ]
    },
    {
      "name": "Oil pump B",
      "first_shift": 0,
      "last_shift": 0,
      "jobs": [
        {
          "tag": "P-120B",
          "title": "Change bearings"
        }
      ]
    },
    {
      "name": "Oil cooler A",
      "first_shift": 1,
      "last_shift": 1,
      "jobs": [
        {
          "tag": "E-120A",
          "title": "Pull and clean tube bundle"
        }
      ]
    },
    {
      "name": "Compressor",
      "first_shift": 1,
      "last_shift": 2,
      "jobs": [
        {
          "tag": "K-210",
          "title": "Inspect impeller"
        },
        {
          "tag": "V-200",
          "title": "Replace demister pad"
        }
      ]
    }
  ],
  "unplanned": [
    {
      "tag": "F-120B",
      "title": "Clean strainer"
    },
    {
      "tag": "P-310A",
      "title": "Replace impeller"
    },
    {
      "tag": "HV-312A",
      "title": "Repack valve stem"
    },
    {
      "tag": "P-310B",
      "title": "Check alignment"
    },
    {
      "tag": "CH-100",
      "title": "Change choke trim"
    }
  ]
}
