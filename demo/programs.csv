program,kind,name,from,until
Sea Wars,clip,Atlantic convoy,,
Sea Wars,clip,Harbor at dawn,,
Coming Home,clip,Victory parade,,
The War Years,program,Sea Wars,,
The War Years,program,Coming Home,,
News,none,,,
