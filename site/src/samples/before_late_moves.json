{"pupils":[{"id":1,"name":"Rosa","born":2016,"history":[{"placed":"carrying"},{"slip":{"day":"2027-03-01","code":{"skill":"carrying","seed":357299},"is_check":false,"outcome":{"marked":[]}}},{"slip":{"day":"2027-03-02","code":{"skill":"carrying","seed":760439},"is_check":false,"outcome":{"marked":[]}}},{"placed":"carrying"},{"slip":{"day":"2027-03-03","code":{"skill":"carrying","seed":240058},"is_check":false,"outcome":"absent"}},{"placed":"borrowing"}]},{"id":2,"name":"Beto","born":2019,"history":[{"placed":"carrying"},{"slip":{"day":"2027-03-01","code":{"skill":"carrying","seed":4551},"is_check":false,"outcome":"unmarked"}},{"slip":{"day":"2027-03-02","code":{"skill":"carrying","seed":407691},"is_check":false,"outcome":"unmarked"}},{"slip":{"day":"2027-03-03","code":{"skill":"carrying","seed":810831},"is_check":false,"outcome":"unmarked"}}]}],"next_id":3,"is_example":false}
