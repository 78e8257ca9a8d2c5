{"pupils":[{"id":1,"name":"Rosa","born":2016,"history":[{"placed":"carrying"},{"slip":{"day":"2027-03-01","code":{"skill":"carrying","seed":357299},"is_check":false,"outcome":{"marked":[]}}},{"placed":"long_division"},{"moved_back":["carrying",1]}],"tag":7}],"next_id":2,"is_example":false}