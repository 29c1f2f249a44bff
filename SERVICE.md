# The computing service

These are the calls that `flood` makes, below `FLOOD_URL`, with `FLOOD_TOKEN` as a bearer token. The client chooses each job's id, a random UUID. Every call is safe to repeat.

| Call | What it does |
|-|-|
| `PUT /jobs/ID` | Describes a job, and gets its price. This is free, and doesn't start it. |
| `POST /jobs/ID/start` | Starts the job, if it's `quoted`. |
| `POST /jobs/ID/withdraw` | Makes the job `withdrawn`, if it's `quoted`. |
| `GET /jobs/ID` | Asks after the job. |

The `PUT` has each row of the user's lists as an object, with every cell as text:

    {"model": "flood-27.1", "basin": "Avon",
     "buildings": [{"basin": "Avon", "id": "b1", "value": "250000"}],
     "storms": [{"id": "s1", "rain_mm": "80"}, {"id": "s2", "rain_mm": "140"}]}

It may be answered with 413, if the job should be split, or with 400 or 422 and `{"message": "…"}`, if the service can't compute it. Either way, `flood` then describes parts of it, each under a new id, to find the rows that are to blame, and leaves those quotes to expire. Any call may get 401 or 403 for a bad token. Otherwise each call returns the job's state:

    {"state": "quoted", "price_cents": 500}
    {"state": "running"}
    {"state": "done", "charged_cents": 450, "losses_cents": [[0, 1250000]]}
    {"state": "out_of_memory", "charged_cents": 200}
    {"state": "failed", "charged_cents": 0, "message": "…"}
    {"state": "withdrawn"}

`losses_cents` has a row for each building, with a loss for each storm, in the order that they were sent. Amounts are whole numbers from 0 to 10^14.

## What the service has to promise
- It charges only for a job that was started, once, and no more than the price that its `PUT` gave.
- The last four states are final. So a start that arrives after a withdrawal does nothing.
- It remembers each job until the client has seen it end. A quote that expires becomes `withdrawn`.
- A loss depends only on the model's name and on the rows of that building and that storm. A model that changes gets a new name.
