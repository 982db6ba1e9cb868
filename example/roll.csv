home,weight,owner,name,email
1 Elm,2,ann,Ann Lee,ann@example.com
1 Elm,2,bo,Bo Lee,bo@example.com
2 Elm,3,cy,Cy Park,cy@old.example.com cy@example.com
3 Elm,4,di,Di Ross,di@example.com
4 Elm,5,ed,Ed Wu,ed@example.com
5 Elm,6,flo,Flo Gray,
